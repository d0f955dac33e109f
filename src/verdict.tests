import crc
import random
import ./block_sums { BlockSums }
import ./fingerprint { Plan }
import ./hints { Hints }
import ./jobs { Fate, Pattern, SmallBlock }
import ./search { Choice, Limit }

// Returns the findings, and the bytes that were chosen for each file.
fn solve(block_size: Size, files: [Text], loose: [Text], limit: Limit) -> (Findings, List<Text>) {
  plan = Plan.new(jobs.manifest_of(block_size, files))
  pool = jobs.pool_of(plan, loose)
  proposal = search.propose(plan, pool, limit, Hints.empty())
  var sums = BlockSums.new(block_size), chosen = List<Text>()
  for file, choice in proposal.choices {
    bytes = choice.map(each => loose[pool.contents[each.content].copies[0]])
    if bytes is some(known) { sums.add(known) } else { sums.skip(files[file].size) }
    chosen.push(bytes else "")
  }

  (judge(Evidence { manifest: plan.manifest, proposal, summed: sums.finish() }), chosen)
}

fn verdicts(files: [Text], loose: [Text], limit: Limit = 1000) -> List<Verdict> {
  solve(4, files, loose, limit).0.verdicts
}

// In blocks of 4 bytes, this is aaaa aabb bbbb bbbb bccc cccc.
const three: List<Text> = ["aaaaaa", "bbbbbbbbbbb", "ccccccc"]

test "a missing file leaves its neighbor unproven, whose end still proves the next" {
  expect verdicts(three, three[1..]) == [:missing, :mismatch(1), :confirmed]
}

test "a file that's damaged in the middle still proves both neighbors" {
  expect verdicts(three, ["aaaaaa", "bb?bbbbbbbb", "ccccccc"])
    == [:confirmed, :mismatch(2), :confirmed]
}

test "an empty file is confirmed even inside a block that fails" {
  expect verdicts(["a", "", "bb"], ["a"]) == [:mismatch(0), :confirmed, :missing]
}

test "a lucky guess isn't confirmed if its block wasn't searched" {
  expect verdicts(["a", "b"], ["a", "b"], 3) == [:over_limit(0, 4), :over_limit(0, 4)]
  expect verdicts(["a", "a"], ["a", "b"], 3) == [:over_limit(0, 4), :over_limit(0, 4)]
}

test "a wrong proposal isn't confirmed" {
  proposal = Proposal { choices: [Choice { content: 0, has_rivals: false }], over_limit: Map() }
  var sums = BlockSums.new(4)
  sums.add("abcd")
  if each(true, false) { sums.skip(1) } else { sums.add("?") }
  evidence = Evidence { manifest: jobs.manifest_of(4, ["abcde"]), proposal, summed: sums.finish() }
  expect judge(evidence).verdicts == [:mismatch(1)]
}

test "only right files are confirmed, and losses only hold back files that share a block" (
  block_size: SmallBlock,
  job: List<(Pattern, Fate)>,
  strays: List<Pattern>,
) {
  files = job.map(((pattern, _)) => pattern.text())
  loose = jobs.after_mishap(job, strays)
  limit = each(1, 4, 1000)  // No block here has as many as 1000 combinations.
  (findings, chosen) = solve(block_size, files, loose, limit)
  over_limit = findings.evidence.proposal.over_limit
  if limit == 1000 { expect over_limit.is_empty() }

  for file, verdict in findings.verdicts {
    if verdict is :confirmed { expect chosen[file] == files[file] }
    if not jobs.is_near_a_loss(block_size, files, loose, file) {
      expect verdict is :confirmed or (verdict is :over_limit(block, _) and over_limit.has(block))
    }
  }
}

test "a block that two combinations fit is decided once the next block rules one out" {
  // The first block has a label and most of a plate, and the second has the rest and two labels.
  stream = "a".repeat(30) + "b".repeat(80) + "c".repeat(15) + "d".repeat(15)
  layout = Layout.of(70, [30, 80, 15, 15]) else panic("it's small")
  files = cut_into_files(layout, stream)
  twins = cut_into_files(layout, jobs.disguised(stream, 0))
  decoys: List<Text> = [twins[0], twins[1][..79] + "?"]
  (findings, chosen) = solve(70, files, decoys + files, 1000)
  expect findings.confirmed_count() == 4 and chosen == files
  expect solve(70, files, decoys + files[..3], 1000).0.verdicts[0] == :contested(0)
}

test "a match among unused files isn't taken while a spare copy gives another" {
  // The job has the same label in both blocks, and the second block is solved first.
  label = "a".repeat(30)
  stream = label + "b".repeat(40) + label
  layout = Layout.of(70, [30, 40, 30]) else panic("it's small")
  files = cut_into_files(layout, stream)
  decoys = cut_into_files(layout, jobs.disguised(stream, 0))[..2]
  expect solve(70, files, files + decoys, 1000).0.verdicts
    == [:contested(0), :contested(0), :confirmed]
}

// A job's blank files of one size are all the same, and each has its own loose copy.
table FileKind | size: Size | is_blank: Bool {
  label        | 30         | false
  tile         | 45         | false
  plate        | 140        | false
  blank_label  | 30         | true
  blank_tile   | 45         | true
}

type FileKinds = List<FileKind> where 3 <= it.size <= 8
type WideBlock = Int where 70 <= it <= 130
type Starts = List<u16> where it.size <= 2

test "wrong files that fit the checksums are never confirmed, and hold back no other block" (
  block_size: WideBlock,
  kinds: FileKinds,
  disguises: Starts,
  are_decoys_first: Bool,
) {
  expect_no_decoy_confirmed(block_size, kinds, disguises, are_decoys_first)
}

test "decoys of a repeated file can fit a block that they weren't made for" {
  expect_no_decoy_confirmed(70, [:label, :blank_tile, :blank_tile, :blank_tile], [25, 0], false)
}

fn expect_no_decoy_confirmed(
  block_size: WideBlock,
  kinds: [FileKind],
  disguises: [u16],
  are_decoys_first: Bool,
) {
  var rng = random.new(1), stream = ""
  for kind in kinds {
    for _ in 0..kind.size {
      stream.push(if kind.is_blank { ' ' } else { 'a' + u8(rng.below(26)) })
    }
  }

  layout = Layout.of(block_size, kinds.map(kind => kind.size)) else panic("it's small")
  files = cut_into_files(layout, stream)
  decoys = disguises.flat_map(disguise => {
    start = Int(disguise) % (stream.size - jobs.disguise_size + 1)
    cut_into_files(layout, jobs.disguised(stream, start)).filter(twin => not files.has(twin))
  })

  loose = if are_decoys_first { decoys + files } else { files + decoys }
  (findings, chosen) = solve(block_size, files, loose, 1_000_000)
  for file, verdict in findings.verdicts {
    if verdict is :confirmed {
      expect chosen[file] == files[file]
    } else {
      blocks = layout.blocks_of(file)
      expect any block in blocks.start..blocks.end { is_in_doubt(layout, files, decoys, block) }
    }
  }
}

// Says whether some of the decoys give the block other bytes with the same checksum.
fn is_in_doubt(layout: Layout, files: [Text], decoys: [Text], block: Size) -> Bool {
  var versions: List<Text> = [""]  // The first is the right one.
  for file in layout.files_in(block) {
    piece = layout.piece(file, block)
    var pieces = List<Text>()
    for bytes in [files[file]] + decoys.filter(decoy => looks_like(decoy, files[file])) {
      pieces.push_unique(Text(bytes[piece.start..piece.end]))
    }

    versions = versions.flat_map(start => pieces.map(rest => start + rest))
  }

  versions[1..].any(version => crc.crc64(0, version) == crc.crc64(0, versions[0]))
}

// A disguise changes only the lowest bits.
fn looks_like(decoy: Str, file: Str) -> Bool {
  decoy.bytes.map(byte => byte >> 1) == file.bytes.map(byte => byte >> 1)
}

fn cut_into_files(layout: Layout, stream: Str) -> List<Text> {
  List.filled_by(
    layout.file_count(),
    file => Text(stream[layout.bounds[file]..layout.bounds[file + 1]]),
  )
}

test "if a loss takes away the only cheap start, the limit is named and is enough" {
  // The blocks are aaab bbcc c, and only the last has a single file.
  files: List<Text> = ["aaa", "bbb", "ccc"]
  expect verdicts(files, files, 3) == [:confirmed, :confirmed, :confirmed]
  expect verdicts(files, files[..2], 3)[0] == :over_limit(0, 4)
  expect verdicts(files, files[..2], 4)[0] == :confirmed
}
