// Builds jobs for the tests of several modules.
import crc
import ./fingerprint { Plan, Scanner }
import ./layout { BlockSize, Layout }
import ./manifest { Manifest }
import ./pool { Pool }

// The files are named f0, f1 and so on.
pub fn manifest_of(block_size: BlockSize, files: [Text]) -> Manifest {
  Manifest {
    layout: Layout.of(block_size, files.map(file => file.size)) else panic("it's small"),
    paths: List.filled_by(files.size, file => "f{file}"),
    checksums: files.join("").bytes.chunks(block_size).map(block => crc.crc64(0, block)),
  }
}

pub fn pool_of(plan: Plan, loose: [Text]) -> Pool {
  var pool = Pool.new()
  for number, contents in loose {
    if not plan.wants(contents.size) { continue }
    var scanner = Scanner.new(plan, contents.size)
    scanner.add(contents)
    pool.add(number, scanner.finish())
  }

  pool
}

// With two letters and few sizes, files often share a size, a head, a tail or all of their bytes.
pub data Pattern { size: PatternSize, bits: u16 }
pub type PatternSize = Int where 0 <= it <= 9
pub type SmallBlock = Int where 1 <= it <= 7

pub fn Pattern.text(self) -> Text {
  var text = ""
  for place in 0..@size {
    text.push(if (@bits >> place) & 1 == 0 { 'o' } else { 'x' })
  }

  text
}

pub type Fate = kept | copied | lost | damaged(bit: PatternSize)

// Returns the loose files.
pub fn after_mishap(job: [(Pattern, Fate)], strays: [Pattern]) -> List<Text> {
  var loose = strays.map(pattern => pattern.text())
  for (pattern, fate) in reverse job {
    match fate {
      :kept => loose.push(pattern.text())
      :copied => loose.grow_by(2, pattern.text())
      :lost => {}
      :damaged(bit) => loose.push(Pattern { ..pattern, bits: pattern.bits ^ (1 << bit) }.text())
    }
  }

  loose
}

// Says whether the file has bytes in the same block as one that isn't among the loose files.
pub fn is_near_a_loss(block_size: Int, files: [Text], loose: [Text], file: Size) -> Bool {
  var owners = List<Size>()
  for owner, bytes in files { owners.grow_by(bytes.size, owner) }
  owners.chunks(block_size).any(block => {
    block.has(file) and block.any(owner => not loose.has(files[owner]))
  })
}
