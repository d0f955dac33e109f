import ./jobs { Pattern, SmallBlock }
import ./versions { Version }

fn contents_for(files: [Text], loose: [Text], file: Size) -> List<Size> {
  plan = Plan.new(jobs.manifest_of(4, files))
  jobs.pool_of(plan, loose).candidates(plan, file).map(candidate => candidate.content)
}

test "copies of the same bytes are one content" {
  plan = Plan.new(jobs.manifest_of(4, ["ab"]))
  pool = jobs.pool_of(plan, ["ab", "cd", "toolong", "ab"])
  expect pool.contents.map(content => content.copies) == [[0, 3], [1]]
}

test "inner blocks choose the best contents of the right size" {
  files: List<Text> = ["aaaabbbbc", "xy"]
  expect contents_for(files, ["aaaa????c", "aaaabbbb?", "aaaabbbbc"], 0) == [1, 2]
  expect contents_for(files, ["????????c", "aaaa????c"], 0) == [1]
  expect contents_for(files, ["????????c", "aaaabbbb"], 0).is_empty()
  expect contents_for(files, ["??", "xy", "xyz"], 1) == [0, 1]
}

test "the right file is a candidate, and each has the sums of its real pieces" (
  version: Version,
  block_size: SmallBlock,
  patterns: List<Pattern>,
) {
  files = patterns.map(pattern => pattern.text())
  plan = Plan.new(jobs.manifest_of(block_size, files, version))
  pool = jobs.pool_of(plan, files)
  for file, right in files {
    candidates = pool.candidates(plan, file)
    expect candidates.map(candidate => candidate.content) == pool.contents_for(plan, file)
    if right.is_empty() { continue }

    expect candidates.any(candidate => pool.contents[candidate.content].copies.has(file))
    (head, tail) = plan.manifest.layout.head_and_tail(file)
    for candidate in candidates {
      bytes = files[pool.contents[candidate.content].copies[0]].bytes
      expect candidate.head == version.crc(0, bytes[..head.end])
      expect candidate.tail == version.crc(0, bytes[tail.start..])
    }
  }
}
