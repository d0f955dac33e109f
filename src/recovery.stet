// Takes a job from its loose files to its verdicts: survey, search, read again and judge.
import io
import ./block_sums { BlockSums, Summed }
import ./combination { too_many_to_count }
import ./fingerprint { Plan }
import ./hint_file { Hint }
import ./hints { Hints }
import ./loose { Loose }
import ./manifest { Manifest }
import ./pool { Content, Pool }
import ./search { Limit, Proposal }
import ./verdict { Evidence, Findings }

pub data Recovery { loose: Loose, pool: Pool, hints: Hints, findings: Findings }

pub fn recover(
  take manifest: Manifest,
  take roots: List<io.Folder>,
  limit: Limit,
  lines: [Hint],
) -> Recovery {
  // The findings are about this manifest, and have all that the search recorded.
  claim if succeeds {
    identical(result.findings.evidence.manifest, old manifest)
      and any search.propose(plan, pool, given, _) returned proposal {
        identical(plan.manifest, old manifest)
          and identical(pool, result.pool)
          and given == limit
          and identical(proposal, result.findings.evidence.proposal)
      }
  }

  // So any limit that the report suggests is higher than this one.
  claim if succeeds {
    every _, tries in result.findings.evidence.proposal.over_limit {
      tries > limit or tries == too_many_to_count
    }
  }

  plan = Plan.new(manifest)
  var loose = Loose.list(roots)
  pool = loose.survey(plan)
  hints = if lines.is_empty() { Hints.empty() } else { Hints.new(lines, loose.all_names(), pool) }
  proposal = search.propose(plan, pool, limit, hints)
  summed = read_sums(plan.manifest, proposal, loose, pool)
  findings = verdict.judge(Evidence { manifest: plan.manifest, proposal, summed })
  Recovery { loose, pool, hints, findings }
}

// This shares none of the search's arithmetic, so a slip there can't get a wrong file confirmed.
fn read_sums(manifest: Manifest, proposal: Proposal, loose: Loose, pool: Pool) -> Summed {
  require proposal.picks.size == manifest.paths.size
  claim if succeeds {
    verdict.is_laid_out(manifest.layout, proposal, result.stream)
  }

  // What's read into a file's place is the content that was picked for it.
  claim before add_content(sums, _, content, size) {
    any file, pick in proposal.picks {
      sums.stream.size == manifest.layout.bounds[file]
        and size == manifest.layout.bounds[file + 1] - manifest.layout.bounds[file]
        and pick is some(picked)
        and pool.contents.get(picked.content) == content
    }
  }

  layout = manifest.layout
  var sums = BlockSums.new(manifest.version, layout.block_size)
  for file, pick in proposal.picks {
    invariant sums.stream.size == layout.bounds[file]

    size = layout.file_bytes(file).size()
    if pick is some(picked) {
      add_content(edit sums, loose, pool.contents[picked.content], size)
    } else {
      sums.skip(size)
    }
  }

  sums.finish()
}

// Files of the wrong sizes could make up the right stream, as ab and c do for a and bc, so the
// checksums alone wouldn't catch those.
fn add_content(edit sums: BlockSums, loose: Loose, content: Content, size: Size) {
  claim if succeeds { adds_known(old sums.stream, sums.stream, size) }
  claim before Loose.read(_, given, _) { given == content }

  var added = 0
  loose.read(content, chunk => {
    invariant adds_known(old sums.stream, sums.stream, added)

    sums.add(chunk)
    added += chunk.size
  })

  if added != size { panic("a file's candidates all have its size") }
}

spec fn adds_known(before: [u8?], after: [u8?], count: Int) -> Bool {
  before.is_prefix_of(after)
    and after.size == before.size + count
    and every at in before.size..after.size { after[at] is not none }
}
