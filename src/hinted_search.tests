import ./jobs { Fate, Pattern, SmallBlock }
import ./solutions { solve, solve_with_hints }
import ./versions { Version }

// A hint covers one file or all of them, and names a loose file or only its folder. The numbers
// wrap around.
data Guess { file: u8?, loose: u8, is_folder: Bool }

fn Guess.covered(self, file_count: Size) -> Int? { @file.map(file => Int(file) % file_count) }

fn Guess.number(self, filed: [(Int, Text)]) -> Int { Int(@loose) % filed.size }

fn lines_of(guesses: [Guess], file_count: Size, filed: [(Int, Text)]) -> Text {
  if file_count == 0 or filed.is_empty() { return "" }
  guesses
    .map(guess => {
      path = guess.covered(file_count).map(file => "f{file}") else "."
      number = guess.number(filed)
      "{path}\tloose/{filed[number].0}/{if guess.is_folder { "" } else { "{number}" }}\n"
    })
    .join("")
}

fn in_three_folders(loose: [Text]) -> List<(Int, Text)> {
  List.filled_by(loose.size, number => (number % 3, Text(loose[number])))
}

test "no hint costs a file, or gets a wrong one confirmed" (
  version: Version,
  block_size: SmallBlock,
  job: List<(Pattern, Fate)>,
  strays: List<Pattern>,
  guesses: List<Guess>,
) {
  files = job.map(((pattern, _)) => pattern.text())
  loose = jobs.after_mishap(job, strays)
  filed = in_three_folders(loose)
  limit = each(1, 3, 8)
  plain = solve(block_size, files, loose, limit, version)
  lines = lines_of(guesses, files.size, filed)
  solved = solve_with_hints(block_size, files, filed, limit, lines, version)
  if plain.proposal.over_limit.is_empty() { expect solved.verdicts == plain.verdicts }

  for file, verdict in solved.verdicts {
    if verdict is :confirmed {
      expect solved.picked[file] == files[file]
    } else {
      expect plain.verdicts[file] is not :confirmed
    }
  }
}

test "if each file is pointed at its right loose file, one try confirms them all" (
  version: Version,
  block_size: SmallBlock,
  patterns: List<Pattern>,
  strays: List<Pattern>,
  has_one_copy: Bool,
) {
  files = patterns.map(pattern => pattern.text())
  var loose = strays.map(pattern => pattern.text()) + files.reversed()
  if has_one_copy { loose = Set.of(loose).keys() }

  var lines = ""
  for file, bytes in files {
    number = loose.find(bytes) else panic("nothing is lost")
    lines.add("f{file}\tloose/{number % 3}/{number}\n")
  }

  solved = solve_with_hints(block_size, files, in_three_folders(loose), each(1, 4), lines, version)
  expect solved.proposal.over_limit.is_empty()
  expect solved.confirmed_count() == files.size and solved.picked == files
}

// A slow model of a job that's all in one block. It returns none if the block is decided, and
// otherwise the tries that it needs, and whether its hints don't fit.
fn model(files: [Text], filed: [(Int, Text)], guesses: [Guess], limit: Int) -> (Int, Bool)? {
  var needs = List<Int>(), is_misfit = false
  for search in ["unhinted", "pointed at", "same folder"] {
    var counts = List<Int>(), has_match = true
    for file, right in files {
      own = guesses.filter(guess => guess.covered(files.size) == file)
      counted = if own.is_empty() { guesses.filter(guess => guess.file is none) } else { own }
      var all = Set<Text>(), hinted = Set<Text>()
      for number, (folder, bytes) in filed {
        if bytes.size != right.size { continue }
        all.add(bytes)
        if counted.any(guess => match search {
          "pointed at" => not guess.is_folder and guess.number(filed) == number
          "same folder" => filed[guess.number(filed)].0 == folder
          else => false
        }) {
          hinted.add(bytes)
        }
      }

      if all.is_empty() { return none }
      tried = if hinted.is_empty() { all } else { hinted }
      counts.push(tried.size)
      has_match = has_match and tried.has(right)
    }

    // Largest first, each count goes to the half that has fewer combinations so far.
    var halves = [1, 1]
    for count in reverse counts.sorted() { halves[Int(halves[1] < halves[0])] *= count }
    tries = if halves.has(1) { halves[0] * halves[1] } else { halves[0] + halves[1] }
    if tries > limit {
      needs.push(tries)
    } else if has_match or search == "unhinted" {
      return none
    } else {
      is_misfit = true
    }
  }

  (try needs.min(), is_misfit)
}

// These are so short that no two combinations of three have the same checksum.
data Note { is_long: Bool, letter: Letter }
type Letter = u8 where it < 6
type Notes = List<Note> where 1 <= it.size <= 3
type LowLimit = Int where 1 <= it <= 10

fn Note.text(self) -> Text { "{Char('a' + @letter)}".repeat(1 + Int(@is_long)) }

test "a block's hinted searches, tries and misfits are those of a slow model" (
  notes: Notes,
  strays: List<Note>,
  guesses: List<Guess>,
  limit: LowLimit,
) {
  files = notes.map(note => note.text())
  filed = in_three_folders(["e", "ff", "f"] + strays.map(note => note.text()) + files[each(0, 1)..])
  lines = lines_of(guesses, files.size, filed)
  proposal = solve_with_hints(8, files, filed, limit, lines).proposal
  expected = model(files, filed, guesses, limit)
  expect proposal.over_limit.get(0) == expected?.0
  expect proposal.misfits.has(0) == (expected?.1 else false)
}

test "a hinted candidate counts even if it fills another place, but one of another size doesn't" {
  // The blocks are aBBB and acd. Each file of the second has two hinted candidates, if a is one.
  files: List<Text> = ["a", "BBB", "a", "c", "d"]
  filed = ["BBB", "a", "c", "d", "w", "x", "y", "z"].map(bytes => (0, Text(bytes)))
  lines = "f0\tloose/0/1\nf2\tloose/0/0\nf2\tloose/0/1\nf2\tloose/0/4\n.\tloose/0/2\n.\tloose/0/3"
  expect solve_with_hints(4, files, filed, 5, lines).verdicts[2] == :over_limit(1, 6)
  expect solve_with_hints(4, files, filed, 6, lines).confirmed_count() == 5
}

// Returns a label and a plate in folder 0, twins of them that fit the first 70 bytes of the job
// just as well, and strays of their sizes in folder 1. The twin plate ends as it should if
// `has_right_end`.
fn with_twins(plate_size: Size, has_right_end: Bool) -> List<(Int, Text)> {
  stream = "a".repeat(30) + "b".repeat(plate_size)
  twin = jobs.disguised(stream, 0)[..stream.size - 1] + if has_right_end { "b" } else { "?" }
  var filed = [stream[..30], stream[30..], twin[..30], twin[30..]].map(bytes => (0, Text(bytes)))
  for letter in ["x", "y", "z"] {
    filed.extend([(1, letter.repeat(30)), (1, letter.pad_end(plate_size))])
  }

  filed
}

const at_both_twins = ".\tloose/0/0\n.\tloose/0/1\n.\tloose/0/2\n.\tloose/0/3\n"

test "hints don't break a tie that any of the searches finds" {
  filed = with_twins(40, true)
  (limit, lines) = each((10, "f0\tloose/0/0\nf1\tloose/0/1"), (4, at_both_twins), (4, ".\tloose/0"))

  expect solve_with_hints(70, [filed[0].1, filed[1].1], filed, limit, lines).verdicts
    == [:contested(0), :contested(0)]
}

test "a tie stands when a narrower search comes under the limit later" {
  // Only the second search has a hint for f2, which ends block 0. So the first is over the limit
  // until block 1 has placed the other files of that size.
  var filed = with_twins(40, true)
  var files: List<Text> = [filed[0].1, filed[1].1]
  var lines = "f0\tloose/0/0\nf1\tloose/0/1\nf2\tloose/2\n"
  for number in 0..16 {
    if number > 0 { lines.add("f{files.size}\tloose/3/{filed.size}\n") }
    files.push(number.zero_pad(5))
    filed.push((if number == 0 { 2 } else { 3 }, number.zero_pad(5)))
  }

  solved = solve_with_hints(75, files, filed, 4, lines)
  expect solved.verdicts[..3] == [:contested(0); 3] and solved.confirmed_count() == 15
}

test "a tie among the hinted files is decided if the next block rules one out" {
  // The plate runs into block 1, where its twin goes wrong. That block is the dearer of the two.
  var filed = with_twins(80, false)
  filed.extend(["c", "d", "e", "f", "g", "h"].map(letter => (2, letter.repeat(15))))
  files: List<Text> = [filed[0].1, filed[1].1, filed[10].1, filed[11].1]
  lines = "{at_both_twins}f2\tloose/2/10\n"
  solved = solve_with_hints(70, files, filed, 4, lines + "f3\tloose/2/11")
  expect solved.confirmed_count() == 4 and solved.picked == files
  expect solve_with_hints(70, files, filed, 4, lines).verdicts[0] == :contested(0)
}

test "a hint at twins that fit a block does no harm if a later match brings it under the limit" {
  // Block 0 comes first, and takes 10 tries. Block 1 takes 9, since the stray plates end alike.
  var filed = with_twins(80, false)
  filed.extend([("c", 15), ("d", 14), ("e", 15), ("f", 14), ("g", 14)].map(((letter, size)) => {
    (2, letter.repeat(size))
  }))

  files: List<Text> = [filed[0].1, filed[1].1, filed[10].1, filed[11].1]
  solved = solve_with_hints(70, files, filed, 9, "f0\tloose/0/2\nf1\tloose/0/3")
  expect solved.confirmed_count() == 4 and solved.picked == files
}
