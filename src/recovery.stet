// Takes a job from its loose files to its verdicts: survey, search, read again and judge.
import io
import ./block_sums { BlockSums, Summed }
import ./fingerprint { Plan }
import ./layout { Layout }
import ./loose { Loose }
import ./manifest { Manifest }
import ./pool { Pool }
import ./search { Limit, Proposal }
import ./verdict { Evidence, Findings }

pub data Recovery { loose: Loose, pool: Pool, findings: Findings }

pub fn recover(take manifest: Manifest, take roots: List<io.Folder>, limit: Limit) -> Recovery {
  plan = Plan.new(manifest)
  var loose = Loose.list(roots)
  pool = loose.survey(plan)
  proposal = search.propose(plan, pool, limit)
  summed = read_sums(plan.manifest.layout, proposal, loose, pool)
  findings = verdict.judge(Evidence { manifest: plan.manifest, proposal, summed })
  Recovery { loose, pool, findings }
}

// This shares none of the search's arithmetic, so a slip there can't get a wrong file confirmed.
fn read_sums(layout: Layout, proposal: Proposal, loose: Loose, pool: Pool) -> Summed {
  var sums = BlockSums.new(layout.block_size)
  for file, choice in proposal.choices {
    if choice is some(chosen) {
      loose.read(pool.contents[chosen.content], chunk => sums.add(chunk))
    } else {
      sums.skip(layout.file_bytes(file).size())
    }
  }

  sums.finish()
}
