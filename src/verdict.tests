import ./block_sums { BlockSums }
import ./jobs
import ./search { Pick }
import ./solutions { verdicts }
import ./versions { Version }

// In blocks of 4 bytes, this is aaaa aabb bbbb bbbb bccc cccc.
const three: List<Text> = ["aaaaaa", "bbbbbbbbbbb", "ccccccc"]

test "a missing file leaves its neighbor unproven, whose end still proves the next" {
  expect verdicts(three, three[1..]) == [:missing, :mismatch(1), :confirmed]
}

test "a file that's damaged in the middle still proves both neighbors" {
  expect verdicts(three, ["aaaaaa", "bb?bbbbbbbb", "ccccccc"])
    == [:confirmed, :mismatch(2), :confirmed]
}

test "an empty file is confirmed even inside a block that fails" {
  expect verdicts(["a", "", "bb"], ["a"]) == [:mismatch(0), :confirmed, :missing]
}

test "a lucky guess isn't confirmed if its block wasn't searched" {
  expect verdicts(["a", "b"], ["a", "b"], 3) == [:over_limit(0, 4), :over_limit(0, 4)]
  expect verdicts(["a", "a"], ["a", "b"], 3) == [:over_limit(0, 4), :over_limit(0, 4)]
}

test "a wrong proposal isn't confirmed" {
  proposal = Proposal { picks: [Pick { content: 0, has_rivals: false }], over_limit: Map() }
  manifest = jobs.manifest_of(4, ["abcde"], each(Version.all))
  var sums = BlockSums.new(manifest.version, 4)
  sums.add("abcd")
  if each(true, false) { sums.skip(1) } else { sums.add("?") }
  evidence = Evidence { manifest, proposal, summed: sums.finish() }
  expect judge(evidence).verdicts == [:mismatch(1)]
}
