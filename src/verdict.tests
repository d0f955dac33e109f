import random
import ./block_sums { BlockSums }
import ./fingerprint { Plan }
import ./jobs { Fate, Pattern, SmallBlock }
import ./search { Choice, Limit }
import ./versions { Version }

fn Findings.confirmed_count(self) -> Size { @verdicts.count(verdict => verdict is :confirmed) }

// Returns the findings, and the bytes that were chosen for each file.
fn solve(
  block_size: Size,
  files: [Text],
  loose: [Text],
  limit: Limit,
  version: Version = versions.newest,
) -> (Findings, List<Text>) {
  solve_with_hints(block_size, files, loose.map(bytes => (0, Text(bytes))), limit, "", version)
}

// Each loose file comes with its folder. If the third has folder 1, it's named loose/1/2.
fn solve_with_hints(
  block_size: Size,
  files: [Text],
  filed: [(Int, Text)],
  limit: Limit,
  lines: Str,
  version: Version = versions.newest,
) -> (Findings, List<Text>) {
  loose = filed.map(((_, bytes)) => Text(bytes))
  plan = Plan.new(jobs.manifest_of(block_size, files, version))
  pool = jobs.pool_of(plan, loose)
  names = List.filled_by(filed.size, number => "{filed[number].0}/{number}")
  hints = jobs.hints_of(lines, plan.manifest.paths, names, pool)
  proposal = search.propose(plan, pool, limit, hints)
  var sums = BlockSums.new(version, block_size), chosen = List<Text>()
  for file, choice in proposal.choices {
    bytes = choice.map(each => loose[pool.contents[each.content].copies[0]])
    if bytes is some(known) { sums.add(known) } else { sums.skip(files[file].size) }
    chosen.push(bytes else "")
  }

  (judge(Evidence { manifest: plan.manifest, proposal, summed: sums.finish() }), chosen)
}

fn verdicts(files: [Text], loose: [Text], limit: Limit = 1000) -> List<Verdict> {
  solve(4, files, loose, limit).0.verdicts
}

// In blocks of 4 bytes, this is aaaa aabb bbbb bbbb bccc cccc.
const three: List<Text> = ["aaaaaa", "bbbbbbbbbbb", "ccccccc"]

test "a missing file leaves its neighbor unproven, whose end still proves the next" {
  expect verdicts(three, three[1..]) == [:missing, :mismatch(1), :confirmed]
}

test "a file that's damaged in the middle still proves both neighbors" {
  expect verdicts(three, ["aaaaaa", "bb?bbbbbbbb", "ccccccc"])
    == [:confirmed, :mismatch(2), :confirmed]
}

test "an empty file is confirmed even inside a block that fails" {
  expect verdicts(["a", "", "bb"], ["a"]) == [:mismatch(0), :confirmed, :missing]
}

test "a lucky guess isn't confirmed if its block wasn't searched" {
  expect verdicts(["a", "b"], ["a", "b"], 3) == [:over_limit(0, 4), :over_limit(0, 4)]
  expect verdicts(["a", "a"], ["a", "b"], 3) == [:over_limit(0, 4), :over_limit(0, 4)]
}

test "a wrong proposal isn't confirmed" {
  proposal = Proposal { choices: [Choice { content: 0, has_rivals: false }], over_limit: Map() }
  manifest = jobs.manifest_of(4, ["abcde"], each(Version.all))
  var sums = BlockSums.new(manifest.version, 4)
  sums.add("abcd")
  if each(true, false) { sums.skip(1) } else { sums.add("?") }
  evidence = Evidence { manifest, proposal, summed: sums.finish() }
  expect judge(evidence).verdicts == [:mismatch(1)]
}

test "only right files are confirmed, and losses only hold back files that share a block" (
  version: Version,
  block_size: SmallBlock,
  job: List<(Pattern, Fate)>,
  strays: List<Pattern>,
) {
  files = job.map(((pattern, _)) => pattern.text())
  loose = jobs.after_mishap(job, strays)
  limit = each(1, 4, 1000)  // No block here has as many as 1000 combinations.
  (findings, chosen) = solve(block_size, files, loose, limit, version)
  over_limit = findings.evidence.proposal.over_limit
  if limit == 1000 { expect over_limit.is_empty() }

  for file, verdict in findings.verdicts {
    if verdict is :confirmed { expect chosen[file] == files[file] }
    if not jobs.is_near_a_loss(block_size, files, loose, file) {
      expect verdict is :confirmed or (verdict is :over_limit(block, _) and over_limit.has(block))
    }
  }
}

test "a block that two combinations fit is decided once the next block rules one out" {
  // The first block has a label and most of a plate, and the second has the rest and two labels.
  stream = "a".repeat(30) + "b".repeat(80) + "c".repeat(15) + "d".repeat(15)
  layout = Layout.of(70, [30, 80, 15, 15]) else panic("it's small")
  files = cut_into_files(layout, stream)
  twins = cut_into_files(layout, jobs.disguised(stream, 0))
  decoys: List<Text> = [twins[0], twins[1][..79] + "?"]
  (findings, chosen) = solve(70, files, decoys + files, 1000)
  expect findings.confirmed_count() == 4 and chosen == files
  expect solve(70, files, decoys + files[..3], 1000).0.verdicts[0] == :contested(0)
}

test "a match among unused files isn't taken while a spare copy gives another" {
  // The job has the same label in both blocks, and the second block is solved first.
  label = "a".repeat(30)
  stream = label + "b".repeat(40) + label
  layout = Layout.of(70, [30, 40, 30]) else panic("it's small")
  files = cut_into_files(layout, stream)
  decoys = cut_into_files(layout, jobs.disguised(stream, 0))[..2]
  expect solve(70, files, files + decoys, 1000).0.verdicts
    == [:contested(0), :contested(0), :confirmed]
}

// A job's blank files of one size are all the same, and each has its own loose copy.
table FileKind | size: Size | is_blank: Bool {
  label        | 30         | false
  tile         | 45         | false
  plate        | 140        | false
  blank_label  | 30         | true
  blank_tile   | 45         | true
}

type FileKinds = List<FileKind> where 3 <= it.size <= 8
type WideBlock = Int where 70 <= it <= 130
type Starts = List<u16> where it.size <= 2

test "wrong files that fit the checksums are never confirmed, and hold back no other block" (
  version: Version,
  block_size: WideBlock,
  kinds: FileKinds,
  disguises: Starts,
  are_decoys_first: Bool,
) {
  expect_no_decoy_confirmed(version, block_size, kinds, disguises, are_decoys_first)
}

test "decoys of a repeated file can fit a block that they weren't made for" {
  expect_no_decoy_confirmed(
    :xz,
    70,
    [:label, :blank_tile, :blank_tile, :blank_tile],
    [25, 0],
    false,
  )
}

fn expect_no_decoy_confirmed(
  version: Version,
  block_size: WideBlock,
  kinds: [FileKind],
  disguises: [u16],
  are_decoys_first: Bool,
) {
  var rng = random.new(1), stream = ""
  for kind in kinds {
    for _ in 0..kind.size {
      stream.push(if kind.is_blank { ' ' } else { 'a' + u8(rng.below(26)) })
    }
  }

  layout = Layout.of(block_size, kinds.map(kind => kind.size)) else panic("it's small")
  files = cut_into_files(layout, stream)
  decoys = disguises.flat_map(disguise => {
    start = Int(disguise) % (stream.size - jobs.disguise_size + 1)
    cut_into_files(layout, jobs.disguised(stream, start, version))
      .filter(twin => not files.has(twin))
  })

  loose = if are_decoys_first { decoys + files } else { files + decoys }
  (findings, chosen) = solve(block_size, files, loose, 1_000_000, version)
  for file, verdict in findings.verdicts {
    if verdict is :confirmed {
      expect chosen[file] == files[file]
    } else {
      blocks = layout.blocks_of(file)
      expect any block in blocks.start..blocks.end {
        is_in_doubt(version, layout, files, decoys, block)
      }
    }
  }
}

// Says whether some of the decoys give the block other bytes with the same checksum.
fn is_in_doubt(
  version: Version,
  layout: Layout,
  files: [Text],
  decoys: [Text],
  block: Size,
) -> Bool {
  var readings: List<Text> = [""]  // The first is the right one.
  for file in layout.files_in(block) {
    piece = layout.piece(file, block)
    var pieces = List<Text>()
    for bytes in [files[file]] + decoys.filter(decoy => looks_like(decoy, files[file])) {
      pieces.push_unique(Text(bytes[piece.start..piece.end]))
    }

    readings = readings.flat_map(start => pieces.map(rest => start + rest))
  }

  readings[1..].any(reading => version.crc(0, reading) == version.crc(0, readings[0]))
}

// A disguise changes only the lowest bits.
fn looks_like(decoy: Str, file: Str) -> Bool {
  decoy.bytes.map(byte => byte >> 1) == file.bytes.map(byte => byte >> 1)
}

fn cut_into_files(layout: Layout, stream: Str) -> List<Text> {
  List.filled_by(
    layout.file_count(),
    file => Text(stream[layout.bounds[file]..layout.bounds[file + 1]]),
  )
}

test "if a loss takes away the only cheap start, the limit is named and is enough" {
  // The blocks are aaab bbcc c, and only the last has a single file.
  files: List<Text> = ["aaa", "bbb", "ccc"]
  expect verdicts(files, files, 3) == [:confirmed, :confirmed, :confirmed]
  expect verdicts(files, files[..2], 3)[0] == :over_limit(0, 4)
  expect verdicts(files, files[..2], 4)[0] == :confirmed
}

// A hint covers one file or all of them, and names a loose file or only its folder. The numbers
// wrap around.
data Guess { file: u8?, loose: u8, is_folder: Bool }

fn Guess.covered(self, file_count: Size) -> Int? { @file.map(file => Int(file) % file_count) }

fn Guess.number(self, filed: [(Int, Text)]) -> Int { Int(@loose) % filed.size }

fn lines_of(guesses: [Guess], file_count: Size, filed: [(Int, Text)]) -> Text {
  if file_count == 0 or filed.is_empty() { return "" }
  guesses
    .map(guess => {
      path = guess.covered(file_count).map(file => "f{file}") else "."
      number = guess.number(filed)
      "{path}\tloose/{filed[number].0}/{if guess.is_folder { "" } else { "{number}" }}\n"
    })
    .join("")
}

fn in_three_folders(loose: [Text]) -> List<(Int, Text)> {
  List.filled_by(loose.size, number => (number % 3, Text(loose[number])))
}

test "no hint costs a file, or gets a wrong one confirmed" (
  version: Version,
  block_size: SmallBlock,
  job: List<(Pattern, Fate)>,
  strays: List<Pattern>,
  guesses: List<Guess>,
) {
  files = job.map(((pattern, _)) => pattern.text())
  loose = jobs.after_mishap(job, strays)
  filed = in_three_folders(loose)
  limit = each(1, 3, 8)
  plain = solve(block_size, files, loose, limit, version).0
  lines = lines_of(guesses, files.size, filed)
  (findings, chosen) = solve_with_hints(block_size, files, filed, limit, lines, version)
  if not plain.has_reached_limit() { expect findings.verdicts == plain.verdicts }

  for file, verdict in findings.verdicts {
    if verdict is :confirmed {
      expect chosen[file] == files[file]
    } else {
      expect plain.verdicts[file] is not :confirmed
    }
  }
}

test "if each file is pointed at its right loose file, one try confirms them all" (
  version: Version,
  block_size: SmallBlock,
  patterns: List<Pattern>,
  strays: List<Pattern>,
  has_one_copy: Bool,
) {
  files = patterns.map(pattern => pattern.text())
  var loose = strays.map(pattern => pattern.text()) + files.reversed()
  if has_one_copy { loose = Set.of(loose).keys() }

  var lines = ""
  for file, bytes in files {
    number = loose.find(bytes) else panic("nothing is lost")
    lines.add("f{file}\tloose/{number % 3}/{number}\n")
  }

  (findings, chosen) =
    solve_with_hints(block_size, files, in_three_folders(loose), each(1, 4), lines, version)
  expect not findings.has_reached_limit()
  expect findings.confirmed_count() == files.size and chosen == files
}

// A slow model of a job that's all in one block. It returns none if the block is decided, and
// otherwise the tries that it needs, and whether its hints don't fit.
fn model(files: [Text], filed: [(Int, Text)], guesses: [Guess], limit: Int) -> (Int, Bool)? {
  var needs = List<Int>(), is_misfit = false
  for search in ["unhinted", "pointed at", "same folder"] {
    var counts = List<Int>(), has_match = true
    for file, right in files {
      own = guesses.filter(guess => guess.covered(files.size) == file)
      counted = if own.is_empty() { guesses.filter(guess => guess.file is none) } else { own }
      var all = Set<Text>(), hinted = Set<Text>()
      for number, (folder, bytes) in filed {
        if bytes.size != right.size { continue }
        all.add(bytes)
        if counted.any(guess => match search {
          "pointed at" => not guess.is_folder and guess.number(filed) == number
          "same folder" => filed[guess.number(filed)].0 == folder
          else => false
        }) {
          hinted.add(bytes)
        }
      }

      if all.is_empty() { return none }
      tried = if hinted.is_empty() { all } else { hinted }
      counts.push(tried.size)
      has_match = has_match and tried.has(right)
    }

    // Largest first, each count goes to the half that has fewer combinations so far.
    var halves = [1, 1]
    for count in reverse counts.sorted() { halves[Int(halves[1] < halves[0])] *= count }
    tries = if halves.has(1) { halves[0] * halves[1] } else { halves[0] + halves[1] }
    if tries > limit {
      needs.push(tries)
    } else if has_match or search == "unhinted" {
      return none
    } else {
      is_misfit = true
    }
  }

  (try needs.min(), is_misfit)
}

// These are so short that no two combinations of three have the same checksum.
data Note { is_long: Bool, letter: Letter }
type Letter = u8 where it < 6
type Notes = List<Note> where 1 <= it.size <= 3
type LowLimit = Int where 1 <= it <= 10

fn Note.text(self) -> Text { "{Char('a' + @letter)}".repeat(1 + Int(@is_long)) }

test "a block's hinted searches, tries and misfits are those of a slow model" (
  notes: Notes,
  strays: List<Note>,
  guesses: List<Guess>,
  limit: LowLimit,
) {
  files = notes.map(note => note.text())
  filed = in_three_folders(["e", "ff", "f"] + strays.map(note => note.text()) + files[each(0, 1)..])
  lines = lines_of(guesses, files.size, filed)
  proposal = solve_with_hints(8, files, filed, limit, lines).0.evidence.proposal
  expected = model(files, filed, guesses, limit)
  expect proposal.over_limit.get(0) == expected?.0
  expect proposal.misfits.has(0) == (expected?.1 else false)
}

test "a hinted candidate counts even if it fills another place, but one of another size doesn't" {
  // The blocks are aBBB and acd. Each file of the second has two hinted candidates, if a is one.
  files: List<Text> = ["a", "BBB", "a", "c", "d"]
  filed = ["BBB", "a", "c", "d", "w", "x", "y", "z"].map(bytes => (0, Text(bytes)))
  lines = "f0\tloose/0/1\nf2\tloose/0/0\nf2\tloose/0/1\nf2\tloose/0/4\n.\tloose/0/2\n.\tloose/0/3"
  expect solve_with_hints(4, files, filed, 5, lines).0.verdicts[2] == :over_limit(1, 6)
  expect solve_with_hints(4, files, filed, 6, lines).0.confirmed_count() == 5
}

// Returns a label and a plate in folder 0, twins of them that fit the first 70 bytes of the job
// just as well, and strays of their sizes in folder 1. The twin plate ends as it should if
// `has_right_end`.
fn with_twins(plate_size: Size, has_right_end: Bool) -> List<(Int, Text)> {
  stream = "a".repeat(30) + "b".repeat(plate_size)
  twin = jobs.disguised(stream, 0)[..stream.size - 1] + if has_right_end { "b" } else { "?" }
  var filed = [stream[..30], stream[30..], twin[..30], twin[30..]].map(bytes => (0, Text(bytes)))
  for letter in ["x", "y", "z"] {
    filed.extend([(1, letter.repeat(30)), (1, letter.pad_end(plate_size))])
  }

  filed
}

const at_both_twins = ".\tloose/0/0\n.\tloose/0/1\n.\tloose/0/2\n.\tloose/0/3\n"

test "hints don't break a tie that any of the searches finds" {
  filed = with_twins(40, true)
  (limit, lines) = each((10, "f0\tloose/0/0\nf1\tloose/0/1"), (4, at_both_twins), (4, ".\tloose/0"))

  expect solve_with_hints(70, [filed[0].1, filed[1].1], filed, limit, lines).0.verdicts
    == [:contested(0), :contested(0)]
}

test "a tie stands when a narrower search comes under the limit later" {
  // Only the second search has a hint for f2, which ends block 0. So the first is over the limit
  // until block 1 has placed the other files of that size.
  var filed = with_twins(40, true)
  var files: List<Text> = [filed[0].1, filed[1].1]
  var lines = "f0\tloose/0/0\nf1\tloose/0/1\nf2\tloose/2\n"
  for number in 0..16 {
    if number > 0 { lines.add("f{files.size}\tloose/3/{filed.size}\n") }
    files.push(number.zero_pad(5))
    filed.push((if number == 0 { 2 } else { 3 }, number.zero_pad(5)))
  }

  findings = solve_with_hints(75, files, filed, 4, lines).0
  expect findings.verdicts[..3] == [:contested(0); 3] and findings.confirmed_count() == 15
}

test "a tie among the hinted files is decided if the next block rules one out" {
  // The plate runs into block 1, where its twin goes wrong. That block is the dearer of the two.
  var filed = with_twins(80, false)
  filed.extend(["c", "d", "e", "f", "g", "h"].map(letter => (2, letter.repeat(15))))
  files: List<Text> = [filed[0].1, filed[1].1, filed[10].1, filed[11].1]
  lines = "{at_both_twins}f2\tloose/2/10\n"
  (findings, chosen) = solve_with_hints(70, files, filed, 4, lines + "f3\tloose/2/11")
  expect findings.confirmed_count() == 4 and chosen == files
  expect solve_with_hints(70, files, filed, 4, lines).0.verdicts[0] == :contested(0)
}

test "a hint at twins that fit a block does no harm if a later match brings it under the limit" {
  // Block 0 comes first, and takes 10 tries. Block 1 takes 9, since the stray plates end alike.
  var filed = with_twins(80, false)
  filed.extend([("c", 15), ("d", 14), ("e", 15), ("f", 14), ("g", 14)].map(((letter, size)) => {
    (2, letter.repeat(size))
  }))

  files: List<Text> = [filed[0].1, filed[1].1, filed[10].1, filed[11].1]
  (findings, chosen) = solve_with_hints(70, files, filed, 9, "f0\tloose/0/2\nf1\tloose/0/3")
  expect findings.confirmed_count() == 4 and chosen == files
}
