import system

const paths: List<Text> = ["a", "p/b", "p/q/50%"]

test "a hint names a file, a folder or the whole job" {
  (spelling, path) =
    each(("a", "a"), ("p", "p"), ("p/q/", "p/q"), ("p/q/50%25", "p/q/50%"), (".", "."), ("./", "."))

  expect parse("{spelling}\tloose/x%09 y/", paths)
    == [Hint { line_number: 1, path, loose: "loose/x\t y/" }]
}

test "empty lines are counted, and either line ending will do" {
  expect parse(each("", "\n", "\r\n\r\n"), paths).is_empty()
  expect parse("\r\na\tx\r\n\np\ty\n", paths) == [
    Hint { line_number: 2, path: "a", loose: "x" },
    Hint { line_number: 4, path: "p", loose: "y" },
  ]
}

fn expect_refused(line: [u8], problem: Problem) {
  _ = parse(concat(["a\tx\n\n", line, "\nalso bad\n"]), paths) catch invalid {
    expect invalid == Invalid { line_number: 3, problem }
    return
  }

  panic("it wasn't refused")
}

test "a malformed line is refused by its number" {
  expect_refused(each("a", "a x", " ", "\t", "a\t", "\tx", "a\tx\t", "a\t\tx"), :bad_fields)
  expect_refused(each("p/q/50%\tx", "a\t%4", "unknown\t%4"), :bad_escape)
  expect_refused(['a', '\t', 0xff], :not_utf8)
}

test "a PATH has to be in the manifest, as it's spelled there" {
  expect_refused("{each("b", "p/z", "q", "a/", "p//", "./a", "/", "/a", "..")}\tx", :unknown_path)
}

test "any names read back" (bytes: List<u8>) {
  path = "x" + system.decode_file_name(bytes).replace("/", "-")
  loose = "loose/{system.decode_file_name(bytes)}"
  expect parse("{names.escape(path)}\t{names.escape(loose)}\r\n", [path])
    == [Hint { line_number: 1, path, loose }]
}

const mark = "\u{feff}"

test "one byte order mark at the very start is ignored, and any other is part of a name" (
  lines: List<(Bool, Bool)>,
  has_empty_first_line: Bool,
) {
  var text = if has_empty_first_line { "\r\n" } else { "" }, expected = List<Hint>()
  for index, (is_path_marked, is_loose_marked) in lines {
    (path, loose) =
      (mark.repeat(Int(is_path_marked)) + "a", mark.repeat(Int(is_loose_marked)) + "x")
    text.add("{path}\t{loose}\n")
    expected.push(Hint { line_number: index + 1 + Int(has_empty_first_line), path, loose })
  }

  expect parse(mark + text, ["a", "{mark}a"]) == expected
  if not text.starts_with(mark) { expect parse(text, ["a", "{mark}a"]) == expected }
}

test "a mark that's escaped, doubled or on a later line doesn't pass for nothing" {
  (text, line_number) = each(("%ef%bb%bfa\tx", 1), ("{mark}{mark}a\tx", 1), ("\n{mark}a\tx", 2))
  expect parse(text, paths) fails Invalid { line_number, problem: :unknown_path }
}
