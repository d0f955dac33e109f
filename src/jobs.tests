// Builds jobs for the tests of several modules.
import ./fingerprint { Plan }
import ./hint_file
import ./hints { Hints }
import ./layout { BlockSize, Layout }
import ./loose { LooseNames }
import ./manifest { Manifest }
import ./pool { Pool }
import ./versions { Version }

pub data File { path: Text, bytes: List<u8> }

pub fn File.new(path: Str, bytes: [u8]) -> File { File { path, bytes } }

// `words` has one such as p/a=AAA for each file.
pub fn files(words: Str) -> List<File> {
  words.words().map(word => {
    (path, contents) = word.cut('=')
    File(path, contents else panic("each word has an ="))
  })
}

// `path_of` is given each file's position.
pub fn named(contents: [Text], path_of: fn(Size) -> Text) -> List<File> {
  List.filled_by(contents.size, file => File(path_of(file), contents[file]))
}

// A job as it was while it was intact.
pub data Job { block_size: BlockSize, files: List<File>, version: Version = versions.newest }

pub fn Job.paths(self) -> List<Text> { @files.map(file => file.path) }

pub fn Job.manifest(self) -> Manifest {
  stream = @files.flat_map(file => file.bytes)
  Manifest {
    version: @version,
    layout: Layout.of(@block_size, @files.map(file => file.bytes.size)) else panic("it's small"),
    paths: @paths(),
    checksums: stream.chunks(@block_size).map(block => @version.crc(0, block)),
  }
}

// The files are named f0, f1 and so on.
pub fn manifest_of(
  block_size: BlockSize,
  contents: [Text],
  version: Version = versions.newest,
) -> Manifest {
  Job { block_size, files: named(contents, file => "f{file}"), version }.manifest()
}

pub fn pool_of(plan: Plan, loose: [Text]) -> Pool {
  var pool = Pool.new()
  for number, contents in loose {
    if not plan.wants(contents.size) { continue }
    pool.add(number, plan.scan(contents.size, (edit scanner) => scanner.add(contents)))
  }

  pool
}

// `below` has each loose file's path in the folder loose.
pub fn hints_of(text: Str, paths: [Text], below: [Text], pool: Pool) -> Hints {
  var loose_names = LooseNames {}
  for path in below { loose_names.add("loose/{path}", path) }
  Hints.new(hint_file.parse(text, paths), loose_names, pool)
}

// With two letters and few sizes, files often share a size, a head, a tail or all of their bytes.
pub data Pattern { size: PatternSize, bits: u16 }
pub type PatternSize = Int where 0 <= it <= 9
pub type SmallBlock = Int where 1 <= it <= 9

pub fn Pattern.text(self) -> Text {
  var text = ""
  for place in 0..@size {
    text.push(if (@bits >> place) & 1 == 0 { 'o' } else { 'x' })
  }

  text
}

pub type Fate = kept | copied | lost | damaged(bit: PatternSize)

// Returns the loose files.
pub fn after_mishap(job: [(Pattern, Fate)], strays: [Pattern]) -> List<Text> {
  var loose = strays.map(pattern => pattern.text())
  for (pattern, fate) in reverse job {
    match fate {
      :kept => loose.push(pattern.text())
      :copied => loose.grow_by(2, pattern.text())
      :lost => {}
      :damaged(bit) => loose.push(Pattern { ..pattern, bits: pattern.bits ^ (1 << bit) }.text())
    }
  }

  loose
}

// Says whether the file has bytes in the same block as one that isn't among the loose files.
pub fn is_near_a_loss(block_size: Int, files: [Text], loose: [Text], file: Size) -> Bool {
  var owners = List<Size>()
  for owner, bytes in files { owners.grow_by(bytes.size, owner) }
  owners.chunks(block_size).any(block => {
    block.has(file) and block.any(owner => not loose.has(files[owner]))
  })
}

pub const disguise_size = 65

// Changes the bytes from `start` on, so that any block that has the whole change keeps its
// checksum. It flips a byte's lowest bit for each term of the CRC's polynomial.
pub fn disguised(stream: Str, start: Size, version: Version = versions.newest) -> Text {
  var bytes = copy stream.bytes
  bytes[start] ^= 1
  for term in 0..64 {
    bytes[start + 1 + term] ^= u8((version.polynomial >> term) & 1)
  }

  bytes.into_text() else panic("it's still ASCII")
}

test "a disguise keeps the checksum" {
  (version, plain) = (each(Version.all), "o".repeat(70))
  expect version.crc(0, disguised(plain, each(0..=5), version)) == version.crc(0, plain)
}

// A name that's often one of those that a save uses for its own files, or is nearly so.
pub data OddName { stem: Stem, ending: Ending, is_upper_case: Bool }

pub table Stem | text: Str {
  plain        | "x"
  named        | ".partial-tree-of-"
  numbered     | ".partial-tree-"
  short        | ".partial-"
  prefixed     | "x.partial-tree-of-"
  draft        | ".x.0123456789abcdef.saving~"
}

pub table Ending | text: Str {
  nothing        | ""
  word           | "tree"
  number         | "12"
  two_numbers    | "12-34"
  mixed          | "12-x"
}

pub fn OddName.text(self) -> Text {
  name = "{@stem.text}{@ending.text}"
  if @is_upper_case { name.upper_ascii() } else { name }
}
