// The search, among wrong files that were made to fit the checksums.
import random
import ./jobs
import ./layout { Layout }
import ./solutions { solve }
import ./versions { Version }

fn cut_into_files(layout: Layout, stream: Str) -> List<Text> {
  List.filled_by(
    layout.file_count(),
    file => Text(stream[layout.bounds[file]..layout.bounds[file + 1]]),
  )
}

test "a block that two combinations fit is decided once the next block rules one out" {
  // The first block has a label and most of a plate, and the second has the rest and two labels.
  stream = "a".repeat(30) + "b".repeat(80) + "c".repeat(15) + "d".repeat(15)
  layout = Layout.of(70, [30, 80, 15, 15]) else panic("it's small")
  files = cut_into_files(layout, stream)
  twins = cut_into_files(layout, jobs.disguised(stream, 0))
  decoys: List<Text> = [twins[0], twins[1][..79] + "?"]
  solved = solve(70, files, decoys + files, 1000)
  expect solved.confirmed_count() == 4 and solved.picked == files
  expect solve(70, files, decoys + files[..3], 1000).verdicts[0] == :contested(0)
}

test "a match among unused files isn't taken while a spare copy gives another" {
  // The job has the same label in both blocks, and the second block is solved first.
  label = "a".repeat(30)
  stream = label + "b".repeat(40) + label
  layout = Layout.of(70, [30, 40, 30]) else panic("it's small")
  files = cut_into_files(layout, stream)
  decoys = cut_into_files(layout, jobs.disguised(stream, 0))[..2]
  expect solve(70, files, files + decoys, 1000).verdicts
    == [:contested(0), :contested(0), :confirmed]
}

// A job's blank files of one size are all the same, and each has its own loose copy.
table FileKind | size: Size | is_blank: Bool {
  label        | 30         | false
  tile         | 45         | false
  plate        | 140        | false
  blank_label  | 30         | true
  blank_tile   | 45         | true
}

type FileKinds = List<FileKind> where 3 <= it.size <= 8
type WideBlock = Int where 70 <= it <= 130
type Starts = List<u16> where it.size <= 2

test "wrong files that fit the checksums are never confirmed, and hold back no other block" (
  version: Version,
  block_size: WideBlock,
  kinds: FileKinds,
  disguises: Starts,
  are_decoys_first: Bool,
) {
  expect_no_decoy_confirmed(version, block_size, kinds, disguises, are_decoys_first)
}

test "decoys of a repeated file can fit a block that they weren't made for" {
  expect_no_decoy_confirmed(
    :xz,
    70,
    [:label, :blank_tile, :blank_tile, :blank_tile],
    [25, 0],
    false,
  )
}

fn expect_no_decoy_confirmed(
  version: Version,
  block_size: WideBlock,
  kinds: [FileKind],
  disguises: [u16],
  are_decoys_first: Bool,
) {
  var rng = random.new(1), stream = ""
  for kind in kinds {
    for _ in 0..kind.size {
      stream.push(if kind.is_blank { ' ' } else { 'a' + u8(rng.below(26)) })
    }
  }

  layout = Layout.of(block_size, kinds.map(kind => kind.size)) else panic("it's small")
  files = cut_into_files(layout, stream)
  decoys = disguises.flat_map(disguise => {
    start = Int(disguise) % (stream.size - jobs.disguise_size + 1)
    cut_into_files(layout, jobs.disguised(stream, start, version))
      .filter(twin => not files.has(twin))
  })

  loose = if are_decoys_first { decoys + files } else { files + decoys }
  solved = solve(block_size, files, loose, 1_000_000, version)
  for file, verdict in solved.verdicts {
    if verdict is :confirmed {
      expect solved.picked[file] == files[file]
    } else {
      blocks = layout.blocks_of(file)
      expect any block in blocks.start..blocks.end {
        is_in_doubt(version, layout, files, decoys, block)
      }
    }
  }
}

// Says whether some of the decoys give the block other bytes with the same checksum.
fn is_in_doubt(
  version: Version,
  layout: Layout,
  files: [Text],
  decoys: [Text],
  block: Size,
) -> Bool {
  var readings: List<Text> = [""]  // The first is the right one.
  for file in layout.files_in(block) {
    piece = layout.piece(file, block)
    var pieces = List<Text>()
    for bytes in [files[file]] + decoys.filter(decoy => looks_like(decoy, files[file])) {
      pieces.push_unique(Text(bytes[piece.start..piece.end]))
    }

    readings = readings.flat_map(start => pieces.map(rest => start + rest))
  }

  readings[1..].any(reading => version.crc(0, reading) == version.crc(0, readings[0]))
}

// A disguise changes only the lowest bits.
fn looks_like(decoy: Str, file: Str) -> Bool {
  decoy.bytes.map(byte => byte >> 1) == file.bytes.map(byte => byte >> 1)
}
