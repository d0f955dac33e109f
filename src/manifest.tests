const sample = """
  reblock manifest 1
  block-size 4
  file 5 plates/a 1.pat
  file 0 50%25
  block 00000000000000ff
  block ffffffffffffffff
  end

  """

fn expect_invalid(from: Str, to: Str, line_number: Int, problem: Problem) {
  expect parse(sample.replace(from, to)) fails Invalid { line_number, problem }
}

test "a manifest reads back as it was written" {
  manifest = parse(sample)
  expect manifest.paths == ["plates/a 1.pat", "50%"]
  expect manifest.layout.bounds == [0, 5, 5]
  expect manifest.checksums == [0xff, u64.max_value()]
  expect manifest.text() == sample
  expect parse(sample.replace("\n", "\r\n")).text() == sample
}

test "a manifest keeps its version" {
  (header, version) = each(("reblock manifest 1", Version.xz), ("reblock manifest 2", Version.nvme))
  text = sample.replace("reblock manifest 1", header)
  expect parse(text).version == version and parse(text).text() == text
}

test "a job may have no files" {
  expect parse("reblock manifest 1\nblock-size 1\nend").paths.is_empty()
}

test "each mistake is named, with its line" {
  expect_invalid(
    "fest 1",
    each("fest 0", "fest 3", "fest 01", "fest 12", "fest 2 ", "fest +2", "fest"),
    1,
    :not_a_manifest,
  )
  expect_invalid(
    "size 4",
    each("size 0", "size -4", "size 99999999999999999999"),
    2,
    :bad_block_size,
  )
  expect_invalid("file 0 50%25", each("file 0", "file x a", "file 0 50%"), 4, :bad_file)
  expect_invalid("file 0", "file {Size.largest()}", 5, :too_large)
  expect_invalid("00ff", each("0ff", "00fg", "0000ff"), 5, :bad_block)
  expect_invalid("size 4", "size 2", 7, :too_few_blocks)
  expect_invalid("size 4", "size 5", 6, :too_many_blocks)
  expect_invalid("end", "end\nend", 7, :after_end)
  expect parse([0xff]) fails Invalid { line_number: 1, problem: :not_utf8 }
}

test "paths that leave the tree, or can't share it, are refused" {
  expect_invalid("50%25", each("/etc/passwd", "../a", "%2e%2e%2fa", "a%00", ""), 4, :bad_path)
  expect_invalid("50%25", each("plates", "plates/a%201.pat", "plates/a 1.pat/b"), 4, :clashing_path)
}

test "a manifest that's cut short is refused" {
  expect parse(sample.bytes[..each(0..sample.size - 1)]) fails Invalid { .. }
}

test "a damaged manifest is refused, or else reads back" (position: u8, new_byte: u8) {
  var bytes = copy sample.bytes
  bytes[Int(position) % bytes.size] = new_byte
  manifest = parse(bytes) catch _ { return }
  expect parse(manifest.text()).text() == manifest.text()
}
