import random
import ./jobs { SmallBlock }
import ./versions { Version }

fn scan(
  plan: Plan,
  bytes: [u8],
  chunk_size: Size,
  lookup_cost: Size = bytes_per_lookup,
) -> Fingerprint {
  plan.scan(bytes.size, lookup_cost: lookup_cost, (edit scanner) => {
    for chunk in bytes.chunks(chunk_size) { scanner.add(chunk) }
  })
}

test "a file is recognized by its inner blocks, wherever they begin" {
  // The blocks are abcd efgh ijAB CDEF GHIJ.
  plan = Plan.new(jobs.manifest_of(4, ["abcdefghij", "ABCDEFGHIJ"]))
  chunk_size = each(1, 3, 10)
  hit = Hit {
    file: 1,
    misses: 0,
    head_prefix: plan.manifest.version.crc(0, "AB"),
    tail_prefix: plan.manifest.version.crc(0, "ABCDEF"),
  }

  expect scan(plan, "ABCDEFGHIJ", chunk_size).hits == [hit]
  expect scan(plan, "abcdefghij", chunk_size).hits.map(found => found.file) == [0]
  expect scan(plan, "abcd?fGHIJ", chunk_size).hits.map(found => found.misses) == [1, 1]
  expect scan(plan, "efghabcdij", chunk_size).hits.is_empty()
  expect plan.wants(10) and not plan.wants(9)
}

test "a common header doesn't make a file a hit for every place" {
  plan = Plan.new(jobs.manifest_of(4, ["headaaaa", "headbbbb", "headbbbb"]))
  expect scan(plan, "headbbbb", 8).hits.map(found => found.file) == [1, 2]
}

test "prefixes are kept for the files that have no inner block" {
  // The blocks are abcA BCxy z.
  plan = Plan.new(jobs.manifest_of(4, ["abc", "ABC", "xyz"]))
  print = scan(plan, "ABC", each(1..=3))
  offset = each(0..=3)
  expect print.end_prefixes[plan.end_position(3, offset)]
    == plan.manifest.version.crc(0, "ABC"[..offset])
  expect print.sum == plan.manifest.version.crc(0, "ABC") and print.digest == sha256.sha256("ABC")
}

// A slow model, which compares the bytes of each place's inner blocks with those of the loose file.
fn best_places(manifest: Manifest, files: [Text], loose: Str) -> List<Hit> {
  layout = manifest.layout
  var places = List<Hit>()
  for file, right in files {
    if right.size != loose.size { continue }
    var matches = 0, misses = 0
    for block in layout.blocks_of(file).start..layout.blocks_of(file).end {
      if not layout.is_inner(file, block) { continue }
      Span { start, end } = layout.piece(file, block)
      if right[start..end] == loose[start..end] { matches += 1 } else { misses += 1 }
    }

    if matches == 0 { continue }
    (head, tail) = layout.head_and_tail(file)
    head_prefix = manifest.version.crc(0, loose[..head.end])
    tail_prefix = manifest.version.crc(0, loose[..tail.start])
    places.push(Hit { file, misses, head_prefix, tail_prefix })
  }

  places.filter(place => places.all(other => place.misses <= other.misses))
}

// A file is blank but for its marks, so that files often have some of their blocks in common.
type Marks = List<u8>
type PlateSize = Int where 1 <= it <= 40

fn marked(size: PlateSize, marks: Marks) -> Text {
  var text = ""
  for at in 0..size {
    text.push('a' + u8(marks.count(mark => mark % size == at) % 26))
  }

  text
}

test "a loose file's hits are the places that it fits best, however it's damaged" (
  version: Version,
  block_size: SmallBlock,
  size: PlateSize,
  job: List<Marks?>,
  damage: Marks,
  chunk_size: SmallBlock,
) {
  files = job.map(marks => marks.map(some_marks => marked(size, some_marks)) else "?")
  plan = Plan.new(jobs.manifest_of(block_size, files, version))
  for marks in job.filter_map(marks => copy marks) {
    for loose in [marked(size, marks), marked(size, marks + damage), marked(size, damage)] {
      expected = best_places(plan.manifest, files, loose)
      for lookup_cost in [1, 3, 8, bytes_per_lookup] {
        hits = scan(plan, loose, chunk_size, lookup_cost).hits
        expect hits.sorted_by(hit => hit.file) == expected
      }
    }
  }
}

test "only a stray or a badly damaged file is read twice" {
  var rng = random.new(1)
  files = List.filled_by(16, _ => List.filled_by(2049, _ => 'a' + u8(rng.below(26))).utf8_lossy())
  plan = Plan.new(jobs.manifest_of(16, files))
  (damaged_blocks, expected) = each((0, 1), (2, 1), (3, 2), (128, 2))
  loose = "?".repeat(16 * damaged_blocks) + files[0][16 * damaged_blocks..]
  var readings = 0
  print = plan.scan(loose.size, (edit scanner) => {
    readings += 1
    scanner.add(loose)
  })

  expect readings == expected
  expect print.hits == best_places(plan.manifest, files, loose)
}
