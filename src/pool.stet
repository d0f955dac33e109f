// All that's known of the loose files, and which of them could be each file of the manifest.
import ./fingerprint { Digest, Fingerprint, Hit, Plan }
import ./shift { Shift }

// Loose files with the same bytes are one content. `copies` has their numbers, as given to `add`.
pub data Content { size: Size, digest: Digest, sum: u64, kept: List<u64>, copies: List<Size> }

// A content in one place, with the checksums of its pieces in that place's first and last blocks.
pub data Candidate { content: Size, head: u64, tail: u64 }

// The contents that have the most of a file's inner blocks. They needn't have them all, since a
// damaged file's ends can still prove its neighbors.
data Best { matched: Int = 0, hits: List<(Size, Hit)> = [] }

pub type Pool {
  pub readonly contents: List<Content> = [],
  by_digest: Map<Digest, Size> = Map(),
  by_size: Map<Size, List<Size>> = Map(),
  best_by_file: Map<Size, Best> = Map(),
}

pub fn Pool.new() -> Pool { Pool {} }

pub fn Pool.add(edit self, loose_number: Size, take print: Fingerprint) {
  if @by_digest.get(print.digest) is some(known) {
    @contents[known].copies.push(loose_number)
    return
  }

  content = @contents.size
  Fingerprint { size, digest, sum, kept, hits } = take print
  @contents.push(Content { size, digest, sum, kept, copies: [loose_number] })
  @by_digest[digest] = content
  @by_size.get_or_insert(size, []).push(content)
  for hit in hits {
    edit best = @best_by_file.get_or_insert(hit.file, Best {})
    if hit.matched > best.matched { best = Best { matched: hit.matched } }
    if hit.matched == best.matched { best.hits.push((content, hit)) }
  }
}

// Returns the size of `candidates`, without the work of listing them.
pub fn Pool.candidate_count(self, plan: Plan, file: Size) -> Size {
  layout = plan.manifest.layout
  if layout.has_inner_block(file) {
    @best_by_file.get(file)?.hits.size else 0
  } else {
    @by_size.get(layout.file_bytes(file).size())?.size else 0
  }
}

// A file with inner blocks gets the contents that match those best, and any other file gets every
// content of its size. An empty file gets none.
pub fn Pool.candidates(self, plan: Plan, file: Size) -> List<Candidate> {
  layout = plan.manifest.layout
  size = layout.file_bytes(file).size()
  same_size = @by_size.get(size) else return []
  (head, tail) = layout.head_and_tail(file)
  past_tail = Shift.by(tail.size())

  if layout.has_inner_block(file) {
    best = @best_by_file.get(file) else return []
    return best.hits.map(((content, hit)) => Candidate {
      content,
      head: hit.head_prefix,
      tail: @contents[content].sum ^ past_tail.apply(hit.tail_prefix),
    })
  }

  head_at = plan.kept_position(size, head.end)
  tail_at = plan.kept_position(size, tail.start)
  same_size.map(content => Candidate {
    content,
    head: @contents[content].kept[head_at],
    tail: @contents[content].sum ^ past_tail.apply(@contents[content].kept[tail_at]),
  })
}
