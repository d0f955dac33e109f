import ./jobs { Fate, Pattern, SmallBlock }
import ./solutions { solve, verdicts }
import ./versions { Version }

// Shows each file's content, with ? for one that has rivals and - for one that has no candidate.
fn search(block_size: Size, files: [Text], loose: [Text], limit: Limit) -> (Text, List<Size>) {
  plan = Plan.new(jobs.manifest_of(block_size, files))
  pool = jobs.pool_of(plan, loose)
  proposal = propose(plan, pool, limit, Hints.empty())
  shown = proposal.picks.map(pick => {
    picked = pick else return "-"
    if picked.has_rivals { "?" } else { loose[pool.contents[picked.content].copies[0]] }
  })

  (shown.join(" "), proposal.over_limit.keys())
}

fn words(text: Str) -> List<Text> { text.words().map(word => Text(word)) }

// Expects each file to be found among the same files in another order.
fn expect_solved(block_size: Size, files: Str, limit: Limit) {
  expect search(block_size, words(files), words(files).reversed(), limit) == (Text(files), [])
}

test "small files are found between large ones" {
  expect_solved(4, "aaaaaaaaa 1 2 bbbbbbbbb 3 ccccccccc", 100)
}

test "it works outward, from the only block that's under the limit" {
  // Each block but the last has two files, and five by five would take ten tries.
  files = "aaaaa bbbbb ccccc ddddd eeeee"
  expect_solved(6, files, 5)
  expect search(6, words(files), words(files), 4) == ("? ? ? ? ?", [0, 1, 2, 3, 4])
}

test "a block comes under the limit as other blocks use up its candidates" {
  // The first block has 4 of the 8 small files: 128 tries at first, and 32 in the end.
  files = "1 2 3 4 5 aaa 6 bbb 7 ccc 8 ddd"
  expect_solved(4, files, 32)
  expect search(4, words(files), words(files), 31) == ("? ? ? ? 5 aaa 6 bbb 7 ccc 8 ddd", [0])
}

test "a block that was over the limit is tried again after later matches" {
  // The blocks are aab caa ba. The first is tried before the others have used up its candidates.
  files = "aa b ca ab a"
  expect search(3, words(files), words(files), 4) == (Text(files), [])
}

test "a tier that had no match is tried again once a neighbor is known" {
  // The last blocks are 12ppppx and yPPPQQQ. The first has no match among the unused, since xy is
  // by then a spare copy, and it's over the limit with the spare 3, 4 and 5.
  settled = "3 ssssss 4 ssssss 5 ssssss aaa pppp bbb pppp ccc pppp ddd pppp xy fffff"
  files = "{settled} 1 2 pppp xy PPP QQQ"
  expect search(7, words(files), words("{files} 3 4 5 zz"), 8) == (Text(files), [])
}

test "a second copy of each file doesn't put the search over the limit" {
  files = "1 2 3 4 5 aaa 6 bbb 7 ccc 8 ddd"
  expect search(4, words(files), words("{files} {files}"), 32) == (Text(files), [])
}

test "a file that the job has twice is found among the spare copies" {
  // The first block has no match among 1, 2 and 3, and all seven contents would take 98 tries.
  expect_solved(4, "1 2 3 5 5 aaa 6 bbb 7 ccc 8 ddd", 32)
}

test "files that begin alike are told apart by their other blocks" {
  expect_solved(4, "x hhha hhhb hhhc", 100)
}

test "one loose file can be two files of the job" {
  expect search(3, words("a bb a cc d"), words("d cc bb a"), 100) == ("a bb a cc d", [])
}

test "the search goes on past a missing file" {
  files = words("aaaaa bbbbb ccccc ddddd eeeee")
  expect search(6, files, words("eeeee ddddd ccccc aaaaa"), 100) == ("? ? ccccc ddddd eeeee", [])
}

test "if a loss takes away the only cheap start, the limit is named and is enough" {
  // The blocks are aaab bbcc c, and only the last has a single file.
  files: List<Text> = ["aaa", "bbb", "ccc"]
  expect verdicts(files, files, 3) == [:confirmed, :confirmed, :confirmed]
  expect verdicts(files, files[..2], 3)[0] == :over_limit(0, 4)
  expect verdicts(files, files[..2], 4)[0] == :confirmed
}

test "only right files are confirmed, and losses only hold back files that share a block" (
  version: Version,
  block_size: SmallBlock,
  job: List<(Pattern, Fate)>,
  strays: List<Pattern>,
) {
  files = job.map(((pattern, _)) => pattern.text())
  loose = jobs.after_mishap(job, strays)
  limit = each(1, 4, 1000)  // No block here has as many as 1000 combinations.
  solved = solve(block_size, files, loose, limit, version)
  over_limit = solved.proposal.over_limit
  if limit == 1000 { expect over_limit.is_empty() }

  for file, verdict in solved.verdicts {
    if verdict is :confirmed { expect solved.picked[file] == files[file] }
    if not jobs.is_near_a_loss(block_size, files, loose, file) {
      expect verdict is :confirmed or (verdict is :over_limit(block, _) and over_limit.has(block))
    }
  }
}

test "a block with a file that nothing fits isn't blamed on the limit" {
  expect search(9, words("1 2 3 4 five"), words("1 2 3 4"), 1) == ("? ? ? ? -", [])
}

test "a block with more combinations than can be counted is over the limit" {
  files = List.filled_by(100, number => "{number.zero_pad(2)}")
  plan = Plan.new(jobs.manifest_of(200, files))
  expect propose(plan, jobs.pool_of(plan, files), 1 << 62, Hints.empty()).over_limit.get(0)
    == Int.max_value()
}
