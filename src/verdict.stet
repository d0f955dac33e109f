// Decides what's confirmed. Whether a block checks out goes by the sums of the picked files' real
// bytes, laid end to end, and not by the search's arithmetic. But it relies on the search to say
// which files have rivals, and which blocks are contested or over the limit.
part proofs/verdict

import ./block_sums { Summed, block_in, is_checksum }
import ./layout { Layout }
import ./manifest { Manifest }
import ./search { Proposal }

pub type Verdict =
  | confirmed
  | missing                 // no loose file fits
  | ambiguous               // its blocks check out with more than one content
  | contested(block: Size)  // several combinations of contents fit the block
  | over_limit(block: Size, tries: Int)
  | mismatch(block: Size)

// `summed` has the proposed files' bytes as they were read, and each block's checksum.
pub data Evidence { manifest: Manifest, proposal: Proposal, summed: Summed }
  where proposal.picks.size == manifest.paths.size,
    summed.version == manifest.version,
    summed.block_size == manifest.layout.block_size,
    summed.sums.size == manifest.checksums.size,
    every block, _ in proposal.over_limit { block < manifest.checksums.size }

// Only `judge` can make one, so the report and the tree can't call any other file confirmed.
pub type Findings { pub readonly evidence: Evidence, pub readonly verdicts: List<Verdict> }
  claim @verdicts.size == @evidence.manifest.paths.size
  claim is_laid_out(@evidence.manifest.layout, @evidence.proposal, @evidence.summed.stream)

  // A file is called confirmed only when every block that touches it checks out.
  claim every file, verdict in @verdicts {
    if verdict is :confirmed { @evidence.all_blocks_check_out(file) }
  }

  // A file is confirmed only if a loose file was read for it, and for all that share its blocks.
  claim every file, verdict in @verdicts {
    if verdict is :confirmed { @evidence.has_all_neighbors(file) }
  }

  // An empty file is always confirmed, and any other only if the search left no doubt about it.
  claim every file, verdict in @verdicts {
    if @evidence.is_empty_file(file) { verdict is :confirmed }
  }
  claim every file, verdict in @verdicts {
    if verdict is :confirmed { @evidence.is_empty_file(file) or @evidence.is_decided(file) }
  }

  // A block that several combinations fit confirms no file.
  claim every file, verdict in @verdicts {
    every block in @evidence.proposal.contested {
      if @evidence.manifest.layout.touches(block, file) { verdict is not :confirmed }
    }
  }

  // Reaching the limit always leaves some file unconfirmed.
  claim @evidence.proposal.over_limit.is_empty()
    or any verdict in @verdicts { verdict is not :confirmed }

  // Nothing but a file's own pick and its own blocks can keep it from being confirmed.
  claim every file, verdict in @verdicts {
    if @evidence.manifest.version.has_right_arithmetic()
        and @evidence.all_blocks_check_out(file)
        and @evidence.is_decided(file) {
      verdict is :confirmed
    }
  }

// Whether the stream has the job's size, with bytes in the place of each file that has a pick,
// and gaps in the place of each that hasn't.
pub spec fn is_laid_out(layout: Layout, proposal: Proposal, stream: [u8?]) -> Bool {
  stream.size == layout.total_size()
    and every file in 0..layout.file_count() { is_in_place(layout, proposal, stream, file) }
}

pub spec fn is_in_place(layout: Layout, proposal: Proposal, stream: [u8?], file: Int) -> Bool {
  every at in (layout.bounds.get(file) else 0)..(layout.bounds.get(file + 1) else 0) {
    stream.get(at) is some(byte)
      and (byte is not none) == (proposal.picks.get(file) is some(some(_)))
  }
}

// Whether all the bytes of each of the file's blocks were read, and have the manifest's checksum.
spec fn Evidence.all_blocks_check_out(self, file: Int) -> Bool {
  every block, expected in @manifest.checksums {
    if @manifest.layout.touches(block, file) {
      bytes = block_in(@summed.stream, @manifest.layout.block_size, block)
      is_checksum(some(expected), @manifest.version, bytes)
    }
  }
}

spec fn Evidence.has_all_neighbors(self, file: Int) -> Bool {
  every other, pick in @proposal.picks {
    every block in 0..@manifest.checksums.size {
      if @manifest.layout.touches(block, file) and @manifest.layout.touches(block, other) {
        pick is not none
      }
    }
  }
}

spec fn Evidence.is_empty_file(self, file: Int) -> Bool {
  @manifest.layout.bounds.get(file) == @manifest.layout.bounds.get(file + 1)
}

// Whether the search finished all of the file's blocks, and left it just one content.
spec fn Evidence.is_decided(self, file: Int) -> Bool {
  @proposal.picks.get(file) is some(some(pick))
    and not pick.has_rivals
    and every block in 0..@manifest.checksums.size {
      if @manifest.layout.touches(block, file) { not @proposal.leaves_open(block) }
    }
}

pub fn judge(take evidence: Evidence) -> Findings {
  proved require is_laid_out(evidence.manifest.layout, evidence.proposal, evidence.summed.stream)
  claim identical(result.evidence, old evidence)

  verdicts = List.filled_by(evidence.manifest.paths.size, file => evidence.verdict(file))
  prove every file, verdict in verdicts {
    if verdict is :confirmed { evidence.has_all_neighbors(file) }
  } by {
    good_blocks_have_no_gaps(evidence, file)
  }

  proof limit_holds_a_file_back(evidence)
  Findings { evidence, verdicts }
}

fn Evidence.verdict(self, file: Size) -> Verdict {
  require file < @manifest.paths.size
  claim if result is :confirmed { @all_blocks_check_out(file) }
  claim if @manifest.version.has_right_arithmetic()
      and @all_blocks_check_out(file)
      and @is_decided(file) {
    result is :confirmed
  }

  claim if @is_empty_file(file) { result is :confirmed }
  claim if result is :confirmed { @is_empty_file(file) or @is_decided(file) }

  blocks = @manifest.layout.blocks_of(file)
  if blocks.size() == 0 { return :confirmed }  // It's empty, so it needs no loose file.
  pick = @proposal.picks[file] else return :missing

  // A higher limit can't help a file that has a block that's known to be wrong, so that comes
  // first.
  var unfinished: Verdict? = none
  for block in blocks.start..blocks.end {
    if @proposal.over_limit.get(block) is some(tries) {
      unfinished = :over_limit(block, tries)
    } else if @proposal.contested.has(block) {
      unfinished = unfinished else :contested(block)
    } else if not @checks_out(block) {
      return :mismatch(block)
    }
  }

  unfinished else if pick.has_rivals { :ambiguous } else { :confirmed }
}

pub fn Evidence.checks_out(self, block: Size) -> Bool {
  @summed.sums[block] == some(@manifest.checksums[block])
}

pub fn Findings.count_confirmed_among(self, files: [Size]) -> Size {
  files.count(file => @verdicts[file] is :confirmed)
}

pub fn Findings.has_reached_limit(self) -> Bool { not @evidence.proposal.over_limit.is_empty() }

// Returns the content of a confirmed file, unless it's empty.
pub fn Findings.confirmed_content(self, file: Size) -> Size? {
  claim if result is not none { @verdicts[file] is :confirmed }

  if @verdicts[file] is not :confirmed { return none }
  @evidence.proposal.picks[file]?.content
}
