// A job's manifest, and its text format, which README.md describes.
import codec
import ./layout { BlockSize, Layout }
import ./names
import ./versions { Version }

// `paths[n]` is file n's place in the tree, and `checksums[n]` is block n's CRC-64.
pub data Manifest { version: Version, layout: Layout, paths: List<Text>, checksums: List<u64> }
  where paths.size == layout.file_count(), checksums.size == layout.block_count()

pub table Problem | message: Str {
  not_a_manifest  | "this isn't a manifest of version 1 or 2"
  not_utf8        | "the line isn't UTF-8"
  bad_block_size  | "expected `block-size BYTES`, with at least 1 byte"
  bad_file        | "expected `file BYTES PATH`"
  bad_path        | "a path has to be relative, with no NUL and no empty, . or .. part"
  clashing_path   | "the path clashes with an earlier file's"
  too_large       | "the files add up to more than 2^56 bytes"
  bad_block       | "expected `block` and 16 hex digits"
  too_few_blocks  | "there are too few blocks for the files' sizes"
  too_many_blocks | "there are too many blocks for the files' sizes"
  cut_short       | "the manifest stops before its `end` line"
  after_end       | "nothing may follow `end`"
}

pub data Invalid { line_number: Int, problem: Problem }

fn header_of(version: Version) -> Text { "reblock manifest {version.number}" }

pub fn Manifest.text(self) -> Text {
  var text = "{header_of(@version)}\nblock-size {@layout.block_size}\n"
  for file, path in @paths {
    text.add("file {@layout.file_bytes(file).size()} {names.escape(path)}\n")
  }

  for checksum in @checksums { text.add("block {checksum.hex(16)}\n") }
  text + "end\n"
}

pub fn parse(bytes: [u8]) -> Manifest {
  // No path can lead out of the tree, and no two files have the same one.
  claim if succeeds {
    every path in result.paths {
      names.is_plain_path(path) and result.paths.count_of(path) == 1
    }
  }

  var lines = Lines { rest: bytes }
  version = parse_header(lines.next()) else lines.reject(:not_a_manifest)
  block_size = parse_block_size(lines.next()) else lines.reject(:bad_block_size)

  var line = lines.next(), paths = List<Text>(), sizes = List<Size>(), taken = TakenPaths {}
  while line.starts_with("file") {
    invariant every path in paths {
      names.is_plain_path(path) and paths.count_of(path) == 1 and taken.files.has(path)
    }

    (size, path) = parse_file(line) else lines.reject(:bad_file)
    if not names.is_plain_path(path) { lines.reject(:bad_path) }
    if not taken.add(path) { lines.reject(:clashing_path) }
    sizes.push(size)
    paths.push(path)
    line = lines.next()
  }

  layout = Layout.of(block_size, sizes) else lines.reject(:too_large)
  var checksums = List<u64>()
  while line != "end" {
    checksums.push(parse_block(line) else lines.reject(:bad_block))
    if checksums.size > layout.block_count() { lines.reject(:too_many_blocks) }
    line = lines.next()
  }

  if checksums.size < layout.block_count() { lines.reject(:too_few_blocks) }
  if not lines.rest.trim().is_empty() { lines.reject(:after_end) }
  Manifest { version, layout, paths, checksums }
}

fn parse_header(line: Str) -> Version? {
  Version.all.first_where(version => line == header_of(version))
}

fn parse_block_size(line: Str) -> BlockSize? {
  digits = try line.strip_prefix("block-size ")
  BlockSize.of(try digits.parse_digits(10))
}

fn parse_file(line: Str) -> (Size, Text)? {
  (digits, spelling) = (try line.strip_prefix("file ")).cut(' ')
  (try Size.of(try digits.parse_digits(10)), try names.unescape(try spelling))
}

fn parse_block(line: Str) -> u64? {
  digits = try line.strip_prefix("block ")
  if digits.size != 16 { return none }
  (try codec.from_hex(digits)).be64(0)
}

// `number` is that of the line that was last asked for.
type Lines { rest: [u8], number: Int = 0 }

fn Lines.next(edit self) -> Str {
  @number += 1
  if @rest.is_empty() { @reject(:cut_short) }
  (line, rest) = @rest.cut('\n')
  @rest = rest else []
  text = line.utf8() else @reject(:not_utf8)
  text.trim_suffix("\r")
}

fn Lines.reject(self, problem: Problem) -> never { fail Invalid { line_number: @number, problem } }

type TakenPaths { files: Set<Text> = Set(), folders: Set<Text> = Set() }

// Returns false if one tree can't hold both this file and the earlier ones.
fn TakenPaths.add(edit self, path: Str) -> Bool {
  claim if result { @files.has(path) and not (old @files).has(path) }
  claim every earlier in old @files { @files.has(earlier) }

  if @files.has(path) or @folders.has(path) { return false }
  @files.add(path)
  for folder in names.folders_above(path) {
    if @files.has(folder) { return false }
    @folders.add(folder)
  }

  true
}
