const paths: List<Text> = ["q/z", "p/a", "p%/c", "pp", "p/deep/b", "q/p/a", "tab\t", "line\n"]

fn files_for(words: Str) -> List<Size> {
  select(words.words().map(word => Text(word)), paths).files
}

test "a PATH chooses a file, or all that are below a folder" {
  expect files_for(each("p", "p/", "%70")) == [1, 4]
  expect files_for(each("p/deep", "p/deep/", "p/deep/b")) == [4]
  expect files_for(each("p%25", "p%25/c")) == [2]
  expect files_for("tab%09 line%0A") == [6, 7]
  expect files_for(each("", ".", "./", "p .")) == [0, 1, 2, 3, 4, 5, 6, 7]
}

test "the files keep the manifest's order, and each counts once" {
  expect files_for("pp p/a q/ q/z p/a") == [0, 1, 3, 5]
}

test "any other PATH is refused, even beside one that covers the whole job" {
  spelling =
    each("", "a", "p/x", "pp/", "p//", "./p", "/p", "/", "..", "p/d", "p%", "tab\t", "line\n")
  expect select([".", spelling], paths) fails UnknownPath { spelling }
}

test "a byte that isn't UTF-8 has to be escaped" {
  spelling = system.decode_file_name([0xff])
  expect select([spelling], [spelling]) fails UnknownPath { spelling }
  expect select(["%ff"], [spelling]).files == [0]
}

test "a job with no files has only the PATH ." {
  expect select(["."], []).files.is_empty()
  expect select(["a"], []) fails UnknownPath { spelling: "a" }
}

test "any file can be chosen as the report spells it" (bytes: List<u8>) {
  path = "x" + system.decode_file_name(bytes).replace("/", "-")
  expect select([names.escape(path)], ["{path}x", path, "y/{path}"]).files == [1]
}
