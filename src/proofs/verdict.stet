part of verdict

proof fn good_blocks_have_no_gaps(evidence: Evidence, file: Int) {
  require is_laid_out(evidence.manifest.layout, evidence.proposal, evidence.summed.stream)
  require evidence.all_blocks_check_out(file)
  claim evidence.has_all_neighbors(file)

  prove every other, choice in evidence.proposal.choices {
    if choice is none { has_no_sums(evidence, other) }
  } by {
    gap_spoils_blocks(evidence, other)
  }
}

spec fn has_no_sums(evidence: Evidence, file: Int) -> Bool {
  layout = evidence.manifest.layout
  every block in 0..evidence.manifest.checksums.size {
    if layout.touches(block, file) {
      checksum(block_in(evidence.summed.stream, layout.block_size, block)) is none
    }
  }
}

proof fn gap_spoils_blocks(evidence: Evidence, file: Int) {
  spec layout = evidence.manifest.layout
  spec stream = evidence.summed.stream

  require is_laid_out(layout, evidence.proposal, stream)
  require evidence.proposal.choices.get(file) is some(none)

  claim has_no_sums(evidence, file)

  prove every block in 0..evidence.manifest.checksums.size {
    if layout.touches(block, file) { block_in(stream, layout.block_size, block).has(none) }
  } by {
    spec at = max(block * layout.block_size, layout.bounds[file])
    prove block_in(stream, layout.block_size, block)[at - block * layout.block_size] is none
  }
}
