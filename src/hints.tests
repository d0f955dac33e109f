import ./fingerprint { Plan }
import ./jobs

// Each of these has its own content, whose number is its position.
const loose_files: List<Text> = ["a", "b", "p/a", "p/b", "p/p/a", "x/1", "x/2", "x/p/b"]

// In `lines`, a space stands for a tab, and a comma for the end of a line.
fn hints_of(lines: Str, paths: [Text]) -> Hints {
  contents = List.filled_by(loose_files.size, number => "{number}")
  pool = jobs.pool_of(Plan.new(jobs.manifest_of(4, contents)), contents)
  jobs.hints_of(lines.replace(", ", "\n").replace(" ", "\t"), paths, loose_files, pool)
}

fn shown(contents: Set<Size>) -> Text {
  contents.keys().sorted().map(number => loose_files[number]).join(" ")
}

// Returns the loose files of the two hinted searches.
fn tried(lines: Str, path: Str) -> (Text, Text) {
  hints = hints_of(lines, ["a", "p/b", "p/p/a", "pp/a"])
  (shown(hints.pointed_at(path)), shown(hints.in_same_folder(path, 1)))
}

test "a loose file is for every file that the line covers" {
  expect tried("p loose/x/1", each("p/b", "p/p/a")) == ("x/1", "x/1 x/2")
  expect tried("p loose/x/1", each("a", "pp/a")) == ("", "")
}

test "a loose folder has each file at the same path as it has below PATH" {
  expect tried(". loose", "p/p/a") == ("p/p/a", "p/p/a")
  expect tried("p loose", "p/p/a") == ("p/a", "p/a p/b")
  expect tried("{each("p/p/", "p/p/a")} loose/", "p/p/a") == ("a", "a b")
}

test "the second search needs only the folder to be there" {
  expect tried("a loose/x", "a") == ("", "x/1 x/2")
  expect tried(". loose/x", "p/p/a") == ("", "")
}

test "the deepest lines count, unless they're left out" {
  expect tried(". loose/a, p loose/b, p loose/p, p/p loose/x/1", "p/b") == ("b p/b", "a b p/a p/b")
  expect tried("p/b loose/x, . loose", "p/b") == ("", "x/1 x/2")
  expect tried("p/b loose/gone, . loose", "p/b") == ("p/b", "p/a p/b")
}

test "any copy of a content leads to it, and a folder only gives those of the file's size" {
  loose: List<Text> = ["A", "B", "A", "CC", "no size"]
  pool = jobs.pool_of(Plan.new(jobs.manifest_of(4, ["A", "CC"])), loose)
  hints = jobs.hints_of("a\tloose/x/2\na\tloose/x/4", ["a"], ["0", "1", "x/2", "x/3", "x/4"], pool)
  expect hints.left_out.is_empty()
  expect hints.pointed_at("a").keys() == [0] and hints.in_same_folder("a", 1).keys() == [0]
}
