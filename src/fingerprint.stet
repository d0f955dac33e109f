// Gathers, in one pass over a loose file, all that's needed to try it in each place of its size.
//
// Each place cuts the file into pieces at other offsets. The pass notes the checksum of all the
// bytes before each cut, which is called a prefix, and any piece's checksum follows from two of
// them.
import sha256
import ./manifest { Manifest }
import ./shift { Shift }

pub type Digest = [u8; 32]

// The loose file has some of the inner blocks of the manifest's `file`, and lacks `misses` of them.
pub data Hit { file: Size, misses: Int, head_prefix: u64, tail_prefix: u64 }

// A file with no inner block can't be recognized by itself, so `kept` has the prefixes that the
// search will need for those (see `Plan.kept_position`).
pub data Fingerprint { size: Size, digest: Digest, sum: u64, kept: List<u64>, hits: List<Hit> }

// What to look for in the loose files of one size. Windows and `kept` hold positions in `cuts`.
type Group {
  cuts: List<Size>,       // in order
  kept: List<Size> = [],  // in order
  windows: List<Window> = [],
  files_by_block: Map<(Window, u64), List<Size>> = Map(),
}

// A run of the loose file that's an inner block in at least one place.
data Window { start: Size, end: Size }

pub type Plan { pub readonly manifest: Manifest, groups: Map<Size, Group>, block_shift: Shift }

pub fn Plan.new(take manifest: Manifest) -> Plan {
  var files_by_size = Map<Size, List<Size>>(), groups = Map<Size, Group>()
  for file in 0..manifest.layout.file_count() {
    size = manifest.layout.file_bytes(file).size()
    if size > 0 { files_by_size.get_or_insert(size, []).push(file) }
  }

  for size, files in files_by_size { groups[size] = Group.new(manifest, files) }
  block_shift = Shift.by(manifest.version, manifest.layout.block_size)
  Plan { manifest, groups, block_shift }
}

// Whether a loose file of this size is worth reading.
pub fn Plan.wants(self, size: Size) -> Bool { @groups.has(size) }

// Returns where in a Fingerprint's `kept` to find the prefix at this offset, which has to be an end
// of a piece of a file that has this size and no inner block.
pub fn Plan.kept_position(self, size: Size, offset: Size) -> Size {
  group = @group(size)
  position_in(group.kept, position_in(group.cuts, offset))
}

fn Plan.group(self, size: Size) -> read Group {
  @groups.get(size) else panic("only files of a wanted size are scanned")
}

fn Group.new(manifest: Manifest, files: [Size]) -> Group {
  layout = manifest.layout
  var offsets = Set.of([Size(0)])
  for file in files {
    blocks = layout.blocks_of(file)
    for block in blocks.start..blocks.end { offsets.add(layout.piece(file, block).end) }
  }

  var group = Group { cuts: offsets.keys().sorted() }, windows = Set<Window>(), kept = Set<Size>()
  for file in files {
    blocks = layout.blocks_of(file)
    for block in blocks.start..blocks.end {
      piece = layout.piece(file, block)
      window = Window {
        start: position_in(group.cuts, piece.start),
        end: position_in(group.cuts, piece.end),
      }

      if layout.is_inner(file, block) {
        windows.add(window)
        group.files_by_block.get_or_insert((window, manifest.checksums[block]), []).push(file)
      } else if not layout.has_inner_block(file) {
        kept.extend([window.start, window.end])
      }
    }
  }

  (group.windows, group.kept) = (windows.keys(), kept.keys().sorted())
  group
}

fn position_in(sorted: [Size], value: Size) -> Size {
  position = sorted.partition_point(each => each < value)
  if sorted[position] != value { panic("the plan has every cut") }
  position
}

// Takes a loose file's bytes in order. It has to be given exactly `size` of them.
pub type Scanner {
  plan: read Plan,
  group: read Group,
  size: Size,
  offset: Size = 0,
  sum: u64 = 0,
  prefixes: List<u64> = [0],  // one for each cut that has been reached
  hash: sha256.Sha256 = sha256.Sha256.new(),
}

pub fn Scanner.new(plan: Plan, size: Size) -> Scanner {
  Scanner { plan, group: plan.group(size), size }
}

pub fn Scanner.add(edit self, bytes: [u8]) {
  @hash.add(bytes)
  var rest = bytes
  while not rest.is_empty() {
    cut = @group.cuts[@prefixes.size]
    count = min(rest.size, cut - @offset)
    @sum = @plan.manifest.version.crc(@sum, rest[..count])
    @offset += count
    if @offset == cut { @prefixes.push(@sum) }
    rest = rest[count..]
  }
}

pub fn Scanner.finish(self) -> Fingerprint {
  require @offset == @size

  kept = @group.kept.map(cut => @prefixes[cut])
  Fingerprint { size: @size, digest: @hash.digest(), sum: @sum, kept, hits: @hits() }
}

// Returns only the places that the file fits best. Otherwise a header that all the files have in
// common would make each a hit for every place.
fn Scanner.hits(self) -> List<Hit> {
  var matches = Map<Size, Int>()
  for window in @group.windows {
    sum = @prefixes[window.end] ^ @plan.block_shift.apply(@prefixes[window.start])
    if @group.files_by_block.get((window, sum)) is some(files) {
      for file in files { matches.increment(file) }
    }
  }

  layout = @plan.manifest.layout
  places = matches.map((file, matched) => (file, layout.inner_block_count(file) - matched))
  (_, fewest) = places.min_by(((_, misses)) => misses) else return []
  places.filter(((_, misses)) => misses == fewest).map(((file, misses)) => {
    (head, tail) = layout.head_and_tail(file)
    Hit { file, misses, head_prefix: @prefix(head.end), tail_prefix: @prefix(tail.start) }
  })
}

fn Scanner.prefix(self, offset: Size) -> u64 { @prefixes[position_in(@group.cuts, offset)] }
