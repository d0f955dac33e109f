// Searches and judges a job in memory, for the tests of the search and of the verdicts.
import ./block_sums { BlockSums }
import ./fingerprint { Plan }
import ./jobs
import ./search { Limit, Proposal }
import ./verdict { Evidence, Verdict }
import ./versions { Version }

// `picked` has the bytes that the search picked for each file.
pub data Solution { verdicts: List<Verdict>, proposal: Proposal, picked: List<Text> }

pub fn Solution.confirmed_count(self) -> Size { @verdicts.count(verdict => verdict is :confirmed) }

pub fn solve(
  block_size: Size,
  files: [Text],
  loose: [Text],
  limit: Limit,
  version: Version = versions.newest,
) -> Solution {
  solve_with_hints(block_size, files, loose.map(bytes => (0, Text(bytes))), limit, "", version)
}

// Each loose file comes with its folder. If the third has folder 1, it's named loose/1/2.
pub fn solve_with_hints(
  block_size: Size,
  files: [Text],
  filed: [(Int, Text)],
  limit: Limit,
  lines: Str,
  version: Version = versions.newest,
) -> Solution {
  loose = filed.map(((_, bytes)) => Text(bytes))
  plan = Plan.new(jobs.manifest_of(block_size, files, version))
  pool = jobs.pool_of(plan, loose)
  names = List.filled_by(filed.size, number => "{filed[number].0}/{number}")
  hints = jobs.hints_of(lines, plan.manifest.paths, names, pool)
  proposal = search.propose(plan, pool, limit, hints)
  var sums = BlockSums.new(version, block_size), picked = List<Text>()
  for file, pick in proposal.picks {
    bytes = pick.map(each => loose[pool.contents[each.content].copies[0]])
    if bytes is some(known) { sums.add(known) } else { sums.skip(files[file].size) }
    picked.push(bytes else "")
  }

  findings = verdict.judge(Evidence { manifest: plan.manifest, proposal, summed: sums.finish() })
  Solution { verdicts: findings.verdicts, proposal, picked }
}

// The blocks have 4 bytes.
pub fn verdicts(files: [Text], loose: [Text], limit: Limit = 1000) -> List<Verdict> {
  solve(4, files, loose, limit).verdicts
}
