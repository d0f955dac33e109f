// Gathers all that's needed to try a loose file in each place of its size.
//
// Each place cuts the file into pieces at other offsets. A scan notes the checksum of all the bytes
// before a cut, which is called a prefix, and any piece's checksum follows from two of them.
import sha256
import ./layout { Span }
import ./manifest { Manifest }
import ./shift { Shift }

pub type Digest = [u8; 32]

// The loose file has some of the inner blocks of the manifest's `file`, and lacks `misses` of them.
pub data Hit { file: Size, misses: Int, head_prefix: u64, tail_prefix: u64 }

// A file with no inner block can't be recognized by itself, so `end_prefixes` has the prefix at
// each end of such a file's pieces, for the search to try it by (see `Plan.end_position`).
pub data Fingerprint {
  size: Size,
  digest: Digest,
  sum: u64,
  end_prefixes: List<u64>,
  hits: List<Hit>,
}

// What to look for in the loose files of one size. Each list is in order of offset.
type Group {
  cuts: List<Size>,      // the ends of each place's head and tail
  end_cuts: List<Size>,  // which of `cuts`, by position, give a Fingerprint its `end_prefixes`
  alignments: List<Alignment> = [],
  rows: List<List<Block>> = [],  // row n has inner block n of each place that has one
}

// The places whose first inner block begins at `start`. They lie together in a row, by checksum.
type Alignment { start: Size, in_row: Span }

// An inner block's checksum, and its file.
type Block = (u64, Size)

pub type Plan { pub readonly manifest: Manifest, groups: Map<Size, Group>, block_shift: Shift }

pub fn Plan.new(take manifest: Manifest) -> Plan {
  var files_by_size = Map<Size, List<Size>>(), groups = Map<Size, Group>()
  for file in 0..manifest.layout.file_count() {
    size = manifest.layout.file_bytes(file).size()
    if size > 0 { files_by_size.get_or_insert(size, []).push(file) }
  }

  for size, files in files_by_size { groups[size] = Group.new(manifest, files) }
  block_shift = Shift.by(manifest.version, manifest.layout.block_size)
  Plan { manifest, groups, block_shift }
}

// Whether a loose file of this size is worth reading.
pub fn Plan.wants(self, size: Size) -> Bool { @groups.has(size) }

// Returns where in a Fingerprint's `end_prefixes` to find the one at this offset, which has to be
// an end of a piece of a file that has this size and no inner block.
pub fn Plan.end_position(self, size: Size, offset: Size) -> Size {
  group = @group(size)
  position_in(group.end_cuts, position_in(group.cuts, offset))
}

fn Plan.group(self, size: Size) -> read Group {
  @groups.get(size) else panic("only files of a wanted size are scanned")
}

fn Group.new(manifest: Manifest, files: [Size]) -> Group {
  layout = manifest.layout
  var offsets = Set<Size>(), end_offsets = Set<Size>(), files_by_start = Map<Size, List<Size>>()
  for file in files {
    (head, tail) = layout.head_and_tail(file)
    ends = [head.start, head.end, tail.start, tail.end]
    offsets.extend(ends)
    if layout.has_inner_block(file) {
      files_by_start.get_or_insert(head.end % layout.block_size, []).push(file)
    } else {
      end_offsets.extend(ends)
    }
  }

  cuts = offsets.keys().sorted()
  end_cuts = end_offsets.map(offset => position_in(cuts, offset)).sorted()
  var group = Group { cuts, end_cuts }
  for start in files_by_start.keys().sorted() {
    group.add_alignment(manifest, start, files_by_start[start])
  }

  group
}

// A later start has no more inner blocks than an earlier one, so no row is left with a gap.
fn Group.add_alignment(edit self, manifest: Manifest, start: Size, files: [Size]) {
  layout = manifest.layout
  first = @alignments.last()?.in_row.end else 0
  @alignments.push(Alignment { start, in_row: Span { start: first, end: first + files.size } })

  count = layout.inner_block_count(files[0])
  if @rows.size < count { @rows.grow_to(count, []) }
  for number, edit row in @rows[..count] {
    for file in files {
      block = (layout.file_bytes(file).start + start) / layout.block_size + number
      row.push((manifest.checksums[block], file))
    }

    row[first..].sort()
  }
}

// Returns those of the alignment's blocks in this row that have the checksum.
fn Group.blocks_with(self, alignment: Size, row: Size, sum: u64) -> [Block] {
  span = @alignments[alignment].in_row
  blocks = @rows[row][span.start..span.end]
  start = blocks.partition_point(block => block.0 < sum)
  blocks[start..blocks.partition_point(block => block.0 <= sum)]
}

fn position_in(sorted: [Size], value: Size) -> Size {
  position = sorted.partition_point(each => each < value)
  if sorted[position] != value { panic("the plan has every cut") }
  position
}

// Looking up one block takes about as long as reading this many bytes.
const bytes_per_lookup = 64

// `feed` gives a scanner the whole of a loose file. Only tests pass `lookup_cost`.
//
// With many alignments, nearly every byte ends some place's block. So the first scan gives up on an
// alignment after as many misses as cost about one reading of the file. Only a stray or a badly
// damaged file fits no place better than that, and needs the second.
pub fn Plan.scan<E>(
  self,
  size: Size,
  feed: fn(edit Scanner) fails E,
  lookup_cost: Size = bytes_per_lookup,
) -> Fingerprint fails E {
  max_misses = size / lookup_cost / max(@group(size).alignments.size, 1)
  var quick = Scanner.new(self, size, max_misses)
  feed(edit quick)
  print = quick.finish()
  if not quick.has_given_up or print.hits.any(hit => hit.misses <= max_misses) { return print }

  var thorough = Scanner.new(self, size, Size.largest())
  feed(edit thorough)
  thorough.finish()
}

// Takes a loose file's bytes in order. It has to be given exactly `size` of them.
pub type Scanner {
  plan: read Plan,
  group: read Group,
  size: Size,
  max_misses: Size,
  trails: Deque<Trail>,  // in order of `offset`
  has_given_up: Bool = false,
  offset: Size = 0,
  sum: u64 = 0,
  prefixes: List<u64> = [0],        // one for each cut that has been reached
  matches: Map<Size, Int> = Map(),  // how many of each file's inner blocks have been seen
  hash: sha256.Sha256 = sha256.Sha256.new(),
}

// Follows one alignment through the loose file, from each end of a block to the next.
type Trail {
  alignment: Size,
  offset: Size,
  last_prefix: u64? = none,
  row: Size = 0,          // where in the group's `rows` to look up its next block
  most_matches: Int = 0,  // of any of its places
}

// Each row before this one had a block for each of its places, which either matched or missed.
fn Trail.fewest_misses(self) -> Int { @row - @most_matches }

fn Scanner.new(plan: Plan, size: Size, max_misses: Size) -> Scanner {
  group = plan.group(size)
  var trails = Deque<Trail>()
  for alignment, each in group.alignments {
    trails.push_back(Trail { alignment, offset: each.start })
  }

  Scanner { plan, group, size, max_misses, trails }
}

pub fn Scanner.add(edit self, bytes: [u8]) {
  require bytes.size <= @size - @offset

  @hash.add(bytes)
  var rest = bytes
  while not rest.is_empty() {
    cut = @group.cuts[@prefixes.size]
    stop = @trails.first()?.offset
    count = min(rest.size, min(cut, stop else cut) - @offset)
    @sum = @plan.manifest.version.crc(@sum, rest[..count])
    @offset += count
    if @offset == cut { @prefixes.push(@sum) }
    if @offset == stop { @follow_first_trail() }
    rest = rest[count..]
  }
}

// Looks up the first trail's block, which ends here, and queues the trail again if it may yet fit.
fn Scanner.follow_first_trail(edit self) {
  var trail = @trails.pop_front() else panic("a trail stops here")
  if trail.last_prefix is some(prefix) {
    sum = @sum ^ @plan.block_shift.apply(prefix)
    for (_, file) in @group.blocks_with(trail.alignment, trail.row, sum) {
      edit matches = @matches.get_or_insert(file, 0)
      matches += 1
      trail.most_matches = max(trail.most_matches, matches)
    }

    trail.row += 1
  }

  block_size = @plan.manifest.layout.block_size
  if @size - @offset < block_size { return }
  if trail.fewest_misses() > @max_misses {
    @has_given_up = true
  } else {
    @trails.push_back(Trail { ..trail, offset: @offset + block_size, last_prefix: @sum })
  }
}

fn Scanner.finish(self) -> Fingerprint {
  require @offset == @size

  end_prefixes = @group.end_cuts.map(cut => @prefixes[cut])
  Fingerprint { size: @size, digest: @hash.digest(), sum: @sum, end_prefixes, hits: @hits() }
}

// Returns only the places that the file fits best. Otherwise a header that all the files have in
// common would make each a hit for every place.
fn Scanner.hits(self) -> List<Hit> {
  layout = @plan.manifest.layout
  places = @matches.map((file, matched) => (file, layout.inner_block_count(file) - matched))
  (_, fewest) = places.min_by(((_, misses)) => misses) else return []
  places.filter(((_, misses)) => misses == fewest).map(((file, misses)) => {
    (head, tail) = layout.head_and_tail(file)
    Hit { file, misses, head_prefix: @prefix(head.end), tail_prefix: @prefix(tail.start) }
  })
}

fn Scanner.prefix(self, offset: Size) -> u64 { @prefixes[position_in(@group.cuts, offset)] }
