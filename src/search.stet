// Proposes a content for each file. It only proposes: verdict.stet decides what's confirmed.
//
// Inner blocks have already chosen the candidates of the larger files, so the search is over the
// other blocks, which are called shared. It takes the one with the fewest combinations first. A
// match narrows the candidates of the files at that block's ends, which makes their other blocks
// cheaper, and so the search works outward.
//
// A block that doesn't match narrows nothing, and the limit is for each block. So a missing file
// neither misleads the search of other blocks nor uses up their tries.
import ./combination
import ./fingerprint { Plan }
import ./pool { Candidate, Pool }
import ./shift { Shift }

pub type Limit = Int where it >= 1

// `has_rivals` says that other contents fit just as well.
pub data Choice { content: Size, has_rivals: Bool }

// `choices` has an item for each file. `over_limit` has the tries that each such block would take.
pub data Proposal { choices: List<Choice?>, over_limit: Map<Size, Int> }

pub fn propose(plan: Plan, pool: Pool, limit: Limit) -> Proposal {
  var search = Search.new(plan, pool, limit)

  // Each match leaves fewer spare contents, which may bring any block under the limit.
  while search.sweep() {}
  search.proposal()
}

type State = waiting | matched | no_match | over_limit(Int)
type SharedBlock { files: List<Size>, state: State = :waiting, have_spares_failed: Bool = false }

type Search {
  plan: read Plan,
  pool: read Pool,
  limit: Limit,
  blocks: Map<Size, SharedBlock> = Map(),
  narrowed: Map<Size, List<Candidate>> = Map(),  // for the files that are in a matched block
  uses: List<Int>,                               // how many settled files have each content
}

fn Search.new(plan: Plan, pool: Pool, limit: Limit) -> Search {
  layout = plan.manifest.layout
  var search = Search { plan, pool, limit, uses: List.filled(pool.contents.size, 0) }
  for block in 0..layout.block_count() {
    files = layout.files_in(block)
    if not layout.is_inner(files[0], block) { search.blocks[block] = SharedBlock { files } }
  }

  for file in 0..layout.file_count() { search.settle(file) }
  search
}

// Tries each undecided block, cheapest first. Returns whether any of them matched.
fn Search.sweep(edit self) -> Bool {
  var queue = Heap<(F64, Size)>(), has_matched = false
  for block in @blocks.keys() { @enqueue(edit queue, block) }
  while queue.pop(is_cheaper) is some((_, block)) {
    if @block(block).state is not :waiting { continue }
    state = @attempt(block)
    @block(block).state = state
    if state is not :matched { continue }

    has_matched = true
    for file in copy @block(block).files {
      @settle(file)
      for neighbor in @shared_blocks_of(file) {
        @block(neighbor).have_spares_failed = false
        @enqueue(edit queue, neighbor)
      }
    }
  }

  has_matched
}

fn is_cheaper(a: (F64, Size), b: (F64, Size)) -> Bool { a < b }

fn Search.enqueue(edit self, edit queue: Heap<(F64, Size)>, block: Size) {
  if @block(block).state is :matched | :no_match { return }
  @block(block).state = :waiting
  cost = @block(block).files.sum(file => F64(max(@candidate_count(file), 1)).ln())
  queue.push((cost, block), is_cheaper)
}

// What one file can put in one block. `terms[n]` is what candidate n would XOR into the checksum.
// `spare_terms` has the different ones of the contents that aren't used up, if any are left.
type Options { candidates: List<Candidate>, terms: List<u64>, spare_terms: List<u64> }

// Searches the spare contents first, since there are fewer, and then all of them, since two files
// may have the same bytes and only one copy between them.
fn Search.attempt(edit self, block: Size) -> State {
  files = copy @block(block).files
  if files.any(file => @candidate_count(file) == 0) { return :no_match }

  var options = List<Options>(), combinations = 1.0
  for file in files {
    next = @options(file, block)
    combinations *= F64(next.spare_terms.size)
    if combination.is_beyond_counting(combinations) { return :over_limit(Int.max_value()) }

    options.push(next)
  }

  checksum = @plan.manifest.checksums[block]
  var outcome = combination.Outcome.no_match
  if not @block(block).have_spares_failed {
    outcome = combination.find(options.map(each => each.spare_terms), checksum, @limit)
  }

  if outcome is :no_match {
    @block(block).have_spares_failed = true
    outcome = combination.find(options.map(each => distinct(each.terms)), checksum, @limit)
  }

  match outcome {
    :no_match => :no_match
    :over_limit(tries) => :over_limit(tries)
    :found(picks) => {
      for at, file in files { @narrowed[file] = options[at].with_term(picks[at]) }
      :matched
    }
  }
}

fn Search.options(self, file: Size, block: Size) -> Options {
  layout = @plan.manifest.layout
  piece = layout.piece(file, block)
  past_rest = Shift.by(layout.block_bytes(block).end - layout.file_bytes(file).start - piece.end)
  candidates = if @narrowed.get(file) is some(kept) {
    copy kept
  } else {
    @pool.candidates(@plan, file)
  }

  terms =
    candidates.map(each => past_rest.apply(if piece.start == 0 { each.head } else { each.tail }))

  var spare_terms = List<u64>()
  for at, candidate in candidates {
    if @is_spare(candidate.content) { spare_terms.push(terms[at]) }
  }

  spare_terms = distinct(if spare_terms.is_empty() { terms } else { spare_terms })
  Options { candidates, terms, spare_terms }
}

// Files with a common header or padding have equal pieces, and trying one of those tries them all.
fn distinct(terms: [u64]) -> List<u64> { Set.of(terms).keys() }

// This keeps every candidate with that piece, spare or not, for the file's other blocks to judge.
fn Options.with_term(self, term: u64) -> List<Candidate> {
  var kept = List<Candidate>()
  for at, candidate in @candidates {
    if @terms[at] == term { kept.push(candidate) }
  }

  kept
}

fn Search.is_spare(self, content: Size) -> Bool {
  @uses[content] < @pool.contents[content].copies.size
}

// Uses up a copy of the file's content, if all of its shared blocks have matched. Any sooner, a
// missing file could take a content that only begins as it does.
fn Search.settle(edit self, file: Size) {
  if @shared_blocks_of(file).any(block => @block(block).state is not :matched) { return }
  if @choice(file) is some(choice) and not choice.has_rivals { @uses[choice.content] += 1 }
}

fn Search.shared_blocks_of(self, file: Size) -> List<Size> {
  blocks = @plan.manifest.layout.blocks_of(file)
  if blocks.size() == 0 { return [] }
  var ends: List<Size> = [blocks.start, blocks.end - 1]
  ends.dedup()
  ends.filter(block => @blocks.has(block))
}

fn Search.candidate_count(self, file: Size) -> Size {
  @narrowed.get(file)?.size else @pool.contents_for(@plan, file).size
}

fn Search.choice(self, file: Size) -> Choice? {
  content = if @narrowed.get(file) is some(kept) {
    kept[0].content
  } else {
    try @pool.contents_for(@plan, file).first()
  }

  Choice { content, has_rivals: @candidate_count(file) > 1 }
}

fn Search.proposal(self) -> Proposal {
  var over_limit = Map<Size, Int>()
  for block, shared in @blocks {
    if shared.state is :over_limit(tries) { over_limit[block] = tries }
  }

  choices = List.filled_by(@plan.manifest.paths.size, file => @choice(file))
  Proposal { choices, over_limit }
}

fn Search.block(self, block: Size) -> edit SharedBlock {
  @blocks.get(block) else panic("only shared blocks are searched")
}
