// All that's known of the loose files, and which of them could be each file of the manifest.
import ./fingerprint { Digest, Fingerprint, Plan }
import ./layout { Span }
import ./shift { Shift }

// Loose files with the same bytes are one content. `copies` has their numbers, as given to `add`.
pub data Content { size: Size, digest: Digest, sum: u64, copies: List<Size> }

// A content in one place, with the checksums of its pieces in that place's first and last blocks.
pub data Candidate { content: Size, head: u64, tail: u64 }

// The contents that have the most of a file's inner blocks. They needn't have them all, since a
// damaged file's ends can still prove its neighbors. Their prefixes are in columns, as SameSize has
// to keep them, so that candidates are made from either in the same way.
data Best {
  misses: Int,
  contents: List<Size> = [],
  head_prefixes: List<u64> = [],
  tail_prefixes: List<u64> = [],
}

// `end_prefixes[position][n]` is a prefix of `contents[n]`. The search reads one position of every
// content at a time, so those lie together.
data SameSize { contents: List<Size> = [], end_prefixes: List<List<u64>> }

pub type Pool {
  pub readonly contents: List<Content> = [],
  by_digest: Map<Digest, Size> = Map(),
  by_size: Map<Size, SameSize> = Map(),
  best_by_file: Map<Size, Best> = Map(),
}

pub fn Pool.new() -> Pool { Pool {} }

pub fn Pool.add(edit self, loose_number: Size, take print: Fingerprint) {
  if @by_digest.get(print.digest) is some(known) {
    @contents[known].copies.push(loose_number)
    return
  }

  content = @contents.size
  Fingerprint { size, digest, sum, end_prefixes, hits } = take print
  @contents.push(Content { size, digest, sum, copies: [loose_number] })
  @by_digest[digest] = content

  edit same_size = @by_size.get_or_insert_by(size, () => SameSize {
    end_prefixes: end_prefixes.map(_ => List<u64>()),
  })

  same_size.contents.push(content)
  for position, prefix in end_prefixes { same_size.end_prefixes[position].push(prefix) }

  for hit in hits {
    edit best = @best_by_file.get_or_insert(hit.file, Best { misses: hit.misses })
    if hit.misses < best.misses { best = Best { misses: hit.misses } }
    if hit.misses == best.misses {
      best.contents.push(content)
      best.head_prefixes.push(hit.head_prefix)
      best.tail_prefixes.push(hit.tail_prefix)
    }
  }
}

// A file with inner blocks gets the contents that match those best, and any other file gets every
// content of its size. An empty file gets none.
pub fn Pool.contents_for(self, plan: Plan, file: Size) -> [Size] {
  require file < plan.manifest.paths.size
  claim never panics

  layout = plan.manifest.layout
  if layout.has_inner_block(file) {
    (@best_by_file.get(file) else return []).contents
  } else {
    (@by_size.get(layout.file_bytes(file).size()) else return []).contents
  }
}

// Returns a candidate for each of `contents_for`.
pub fn Pool.candidates(self, plan: Plan, file: Size) -> List<Candidate> {
  claim result.map(candidate => candidate.content) == @contents_for(plan, file)

  contents = @contents_for(plan, file)
  if contents.is_empty() { return [] }
  (head, tail) = plan.manifest.layout.head_and_tail(file)
  (heads, before_tails) = @prefixes_for(plan, file, head, tail)
  past_tail = Shift.by(plan.manifest.version, tail.size())
  List.filled_by(contents.size, at => Candidate {
    content: contents[at],
    head: heads[at],
    tail: @contents[contents[at]].sum ^ past_tail.apply(before_tails[at]),
  })
}

// Returns the prefix of each of `contents_for` where the head ends, and where the tail starts.
fn Pool.prefixes_for(self, plan: Plan, file: Size, head: Span, tail: Span) -> ([u64], [u64]) {
  from self

  if @best_by_file.get(file) is some(best) { return (best.head_prefixes, best.tail_prefixes) }
  size = plan.manifest.layout.file_bytes(file).size()
  prefixes = (@by_size.get(size) else panic("it has contents")).end_prefixes
  (prefixes[plan.end_position(size, head.end)], prefixes[plan.end_position(size, tail.start)])
}
