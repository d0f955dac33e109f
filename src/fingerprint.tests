import ./jobs

fn scan(plan: Plan, bytes: [u8], chunk_size: Size) -> Fingerprint {
  var scanner = Scanner.new(plan, bytes.size)
  for chunk in bytes.chunks(chunk_size) { scanner.add(chunk) }
  scanner.finish()
}

test "a file is recognized by its inner blocks, wherever they begin" {
  // The blocks are abcd efgh ijAB CDEF GHIJ.
  plan = Plan.new(jobs.manifest_of(4, ["abcdefghij", "ABCDEFGHIJ"]))
  chunk_size = each(1, 3, 10)
  hit = Hit {
    file: 1,
    misses: 0,
    head_prefix: plan.manifest.version.crc(0, "AB"),
    tail_prefix: plan.manifest.version.crc(0, "ABCDEF"),
  }

  expect scan(plan, "ABCDEFGHIJ", chunk_size).hits == [hit]
  expect scan(plan, "abcdefghij", chunk_size).hits.map(found => found.file) == [0]
  expect scan(plan, "abcd?fGHIJ", chunk_size).hits.map(found => found.misses) == [1, 1]
  expect scan(plan, "efghabcdij", chunk_size).hits.is_empty()
  expect plan.wants(10) and not plan.wants(9)
}

test "a common header doesn't make a file a hit for every place" {
  plan = Plan.new(jobs.manifest_of(4, ["headaaaa", "headbbbb", "headbbbb"]))
  expect scan(plan, "headbbbb", 8).hits.map(found => found.file) == [1, 2]
}

test "prefixes are kept for the files that have no inner block" {
  // The blocks are abcA BCxy z.
  plan = Plan.new(jobs.manifest_of(4, ["abc", "ABC", "xyz"]))
  print = scan(plan, "ABC", each(1..=3))
  offset = each(0..=3)
  expect print.kept[plan.kept_position(3, offset)] == plan.manifest.version.crc(0, "ABC"[..offset])
  expect print.sum == plan.manifest.version.crc(0, "ABC") and print.digest == sha256.sha256("ABC")
}
