// The terms in which the search's claims are stated. None of this runs.
//
// `left[file]` has the candidates that the search has kept for that file.
import ./combination { xor_of }
import ./fingerprint { Plan }
import ./manifest { Manifest }
import ./pool { Candidate, Pool }
import ./shift { Shift }

// Whether whichever candidates are left, they give the block its checksum.
pub spec fn is_matched(manifest: Manifest, left: [List<Candidate>], block: Int) -> Bool {
  any terms: List<u64> {
    manifest.checksums.get(block) == xor_of(terms) and must_give(manifest, left, block, terms)
  }
}

// Whether no combination of the candidates that are left gives the block its checksum.
pub spec fn is_ruled_out(manifest: Manifest, left: [List<Candidate>], block: Int) -> Bool {
  every terms: List<u64> {
    if can_give(manifest, left, block, terms) { manifest.checksums.get(block) != xor_of(terms) }
  }
}

// Whether two different combinations of the candidates give the block its checksum.
pub spec fn is_contested(manifest: Manifest, left: [List<Candidate>], block: Int) -> Bool {
  any first: List<u64> {
    any second: List<u64> {
      first != second and fits(manifest, left, block, first) and fits(manifest, left, block, second)
    }
  }
}

pub spec fn fits(manifest: Manifest, left: [List<Candidate>], block: Int, terms: [u64]) -> Bool {
  can_give(manifest, left, block, terms) and manifest.checksums.get(block) == xor_of(terms)
}

// Whether the file has kept all that it was offered, but for those that disagree with a match.
pub spec fn is_fairly_narrowed(
  manifest: Manifest,
  left: [List<Candidate>],
  file: Int,
  offered: [Candidate],
) -> Bool {
  (every kept in left_for(left, file) { offered.has(kept) }) and every candidate in offered {
    left_for(left, file).has(candidate) or any block in 0..manifest.checksums.size {
      disagrees(manifest, left, file, block, candidate)
    }
  }
}

pub spec fn disagrees(
  manifest: Manifest,
  left: [List<Candidate>],
  file: Int,
  block: Int,
  candidate: Candidate,
) -> Bool {
  manifest.layout.touches(block, file)
    and is_matched(manifest, left, block)
    and not has_term(
      manifest,
      left_for(left, file),
      file,
      block,
      term(manifest, file, block, candidate),
    )
}

// Whether the block's files are all among the loose ones, and do give it its checksum.
pub spec fn has_right_files(plan: Plan, pool: Pool, right: [Candidate], block: Int) -> Bool {
  manifest = plan.manifest
  manifest.checksums.get(block) == xor_of(terms_of(manifest, right, block))
    and every file in manifest.layout.files_touching(block) {
      right.get(file) is some(candidate) and offered(plan, pool, file).has(candidate)
    }
}

// Whether each match has the right files' terms.
pub spec fn has_no_lucky_match(
  manifest: Manifest,
  left: [List<Candidate>],
  right: [Candidate],
) -> Bool {
  every block in 0..manifest.checksums.size {
    every file, candidate in right { not disagrees(manifest, left, file, block, candidate) }
  }
}

// Whether each of the block's files still has its right candidate, and none with another term.
pub spec fn is_solved(
  manifest: Manifest,
  left: [List<Candidate>],
  right: [Candidate],
  block: Int,
) -> Bool {
  must_give(manifest, left, block, terms_of(manifest, right, block))
    and every file in manifest.layout.files_touching(block) {
      right.get(file) is some(candidate) and left_for(left, file).has(candidate)
    }
}

pub spec fn terms_of(manifest: Manifest, right: [Candidate], block: Int) -> [u64] {
  manifest.layout.files_touching(block).map(file => if right.get(file) is some(candidate) {
    term(manifest, file, block, candidate)
  } else {
    0
  })
}

// Whether each of the block's files has a candidate with its one of these terms.
pub spec fn can_give(
  manifest: Manifest,
  left: [List<Candidate>],
  block: Int,
  terms: [u64],
) -> Bool {
  files = manifest.layout.files_touching(block)
  terms.size == files.size and every at, file in files {
    has_term(manifest, left_for(left, file), file, block, terms[at])
  }
}

// Whether they also have no others.
pub spec fn must_give(
  manifest: Manifest,
  left: [List<Candidate>],
  block: Int,
  terms: [u64],
) -> Bool {
  can_give(manifest, left, block, terms)
    and every at, file in manifest.layout.files_touching(block) {
      every candidate in left_for(left, file) {
        term(manifest, file, block, candidate) == terms[at]
      }
    }
}

pub spec fn has_term(
  manifest: Manifest,
  candidates: [Candidate],
  file: Int,
  block: Int,
  wanted: u64,
) -> Bool {
  any candidate in candidates { term(manifest, file, block, candidate) == wanted }
}

// What the candidate's piece XORs into the block's checksum: its sum, shifted past the rest.
pub spec fn term(manifest: Manifest, file: Int, block: Int, candidate: Candidate) -> u64 {
  opaque

  layout = manifest.layout
  if not layout.touches(block, file) { return 0 }
  begins_here = layout.bounds[file] >= block * layout.block_size
  block_end = min((block + 1) * layout.block_size, layout.total_size())
  Shift.by(manifest.version, max(block_end - layout.bounds[file + 1], 0))
    .apply(if begins_here { candidate.head } else { candidate.tail })
}

pub spec fn left_for(left: [List<Candidate>], file: Int) -> [Candidate] {
  if 0 <= file < left.size { left[file] } else { [] }
}

pub spec fn left_after(
  plan: Plan,
  pool: Pool,
  narrowed: Map<Size, List<Candidate>>,
) -> [List<Candidate>] {
  opaque

  claim result.size == plan.manifest.paths.size
  claim every file in 0..result.size {
    result[file] == (narrowed.get(file) else offered(plan, pool, file))
  }

  range_list(0, plan.manifest.paths.size)
    .map(file => narrowed.get(file) else offered(plan, pool, file))
}

pub spec fn all_offered(plan: Plan, pool: Pool) -> [List<Candidate>] {
  opaque

  claim result.size == plan.manifest.paths.size
  claim every file in 0..result.size { result[file] == offered(plan, pool, file) }

  range_list(0, plan.manifest.paths.size).map(file => offered(plan, pool, file))
}

// The candidates that the pool has for the file.
pub spec fn offered(plan: Plan, pool: Pool, file: Int) -> [Candidate] {
  if file < 0 or file >= plan.manifest.paths.size { return [] }
  if pool.candidates(plan, file) returns all { return all }
  []
}
