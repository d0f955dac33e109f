part of verdict

proof fn good_blocks_have_no_gaps(evidence: Evidence, file: Int) {
  require is_laid_out(evidence.manifest.layout, evidence.proposal, evidence.summed.stream)
  require evidence.all_blocks_check_out(file)
  claim evidence.has_all_neighbors(file)

  prove every other, pick in evidence.proposal.picks {
    if pick is none { has_no_sums(evidence, other) }
  } by {
    gap_spoils_blocks(evidence, other)
  }
}

spec fn has_no_sums(evidence: Evidence, file: Int) -> Bool {
  layout = evidence.manifest.layout
  every block in 0..evidence.manifest.checksums.size {
    if layout.touches(block, file) {
      block_in(evidence.summed.stream, layout.block_size, block).has(none)
    }
  }
}

proof fn gap_spoils_blocks(evidence: Evidence, file: Int) {
  spec layout = evidence.manifest.layout
  spec stream = evidence.summed.stream

  require is_laid_out(layout, evidence.proposal, stream)
  require evidence.proposal.picks.get(file) is some(none)

  claim has_no_sums(evidence, file)

  prove every block in 0..evidence.manifest.checksums.size {
    if layout.touches(block, file) { block_in(stream, layout.block_size, block).has(none) }
  } by {
    spec at = max(block * layout.block_size, layout.bounds[file])
    prove block_in(stream, layout.block_size, block)[at - block * layout.block_size] is none
  }
}

proof fn limit_holds_a_file_back(evidence: Evidence) {
  claim evidence.proposal.over_limit.is_empty() or any file in 0..evidence.manifest.paths.size {
    not evidence.is_empty_file(file) and not evidence.is_decided(file)
  }

  if evidence.proposal.over_limit.entry_list().first() is some(entry) {
    layout = evidence.manifest.layout
    file = file_at(layout.bounds, entry.key * layout.block_size)
    prove layout.touches(entry.key, file)
  }
}

spec fn file_at(bounds: [Size], offset: Int) -> Int {
  claim if bounds.size > 0 and bounds[0] <= offset < bounds[bounds.size - 1] {
    0 <= result < bounds.size - 1 and bounds[result] <= offset < bounds[result + 1]
  }

  if bounds.size <= 2 or bounds[bounds.size - 2] <= offset { return bounds.size - 2 }
  file_at(bounds[..bounds.size - 1], offset)
}
