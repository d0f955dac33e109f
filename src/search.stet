// Proposes a content for each file. It only proposes: verdict.stet decides what's confirmed.
//
// Inner blocks have already chosen the candidates of the larger files, so the search is over the
// other blocks, which are called shared. It takes the one with the fewest combinations first. A
// match narrows the candidates of the files at that block's ends, which makes their other blocks
// cheaper, and so the search works outward.
//
// A block that doesn't match narrows nothing, and the limit is for each block. So a missing file
// neither misleads the search of other blocks nor uses up their tries.
import ./combination
import ./fingerprint { Plan }
import ./pool { Candidate, Pool }
import ./shift { Shift }

pub type Limit = Int where it >= 1

// `has_rivals` says that other contents fit just as well.
pub data Choice { content: Size, has_rivals: Bool }

// `choices` has an item for each file. `over_limit` has the tries that each such block would take.
pub data Proposal { choices: List<Choice?>, over_limit: Map<Size, Int> }

pub fn propose(plan: Plan, pool: Pool, limit: Limit) -> Proposal {
  var search = Search.new(plan, pool, limit)

  // Each match leaves fewer unused contents, which may bring any block under the limit.
  while search.sweep() {}
  search.proposal()
}

type State = waiting | matched | no_match | over_limit(Int)

// `failed_tiers` saves a later sweep from repeating the searches that found nothing.
type SharedBlock { files: List<Size>, state: State = :waiting, failed_tiers: Size = 0 }

// A block is searched among more and more contents, since there are few in the likeliest tier.
type Tier =
  | unused   // in no settled file
  | spare    // has more copies than settled files
  | used_up  // still possible, as two files may have the same bytes and one copy between them

type Search {
  plan: read Plan,
  pool: read Pool,
  limit: Limit,
  blocks: Map<Size, SharedBlock> = Map(),
  narrowed: Map<Size, List<Candidate>> = Map(),  // for the files that are in a matched block
  uses: List<Int>,                               // how many settled files have each content
}

fn Search.new(plan: Plan, pool: Pool, limit: Limit) -> Search {
  layout = plan.manifest.layout
  var search = Search { plan, pool, limit, uses: List.filled(pool.contents.size, 0) }
  for block in 0..layout.block_count() {
    files = layout.files_in(block)
    if not layout.is_inner(files[0], block) { search.blocks[block] = SharedBlock { files } }
  }

  for file in 0..layout.file_count() { search.settle(file) }
  search
}

// Tries each undecided block, cheapest first. Returns whether any of them matched.
fn Search.sweep(edit self) -> Bool {
  var queue = Heap<(F64, Size)>(), has_matched = false
  for block in @blocks.keys() { @enqueue(edit queue, block) }
  while queue.pop(is_cheaper) is some((_, block)) {
    if @block(block).state is not :waiting { continue }
    state = @attempt(block)
    @block(block).state = state
    if state is not :matched { continue }

    has_matched = true
    for file in copy @block(block).files {
      @settle(file)
      for neighbor in @shared_blocks_of(file) {
        @block(neighbor).failed_tiers = 0
        @enqueue(edit queue, neighbor)
      }
    }
  }

  has_matched
}

fn is_cheaper(a: (F64, Size), b: (F64, Size)) -> Bool { a < b }

fn Search.enqueue(edit self, edit queue: Heap<(F64, Size)>, block: Size) {
  if @block(block).state is :matched | :no_match { return }
  @block(block).state = :waiting
  cost = @block(block).files.sum(file => F64(max(@candidate_count(file), 1)).ln())
  queue.push((cost, block), is_cheaper)
}

fn Search.attempt(edit self, block: Size) -> State {
  if @block(block).files.any(file => @candidate_count(file) == 0) { return :no_match }

  var searched = List<List<u64>>()
  for tier in Tier.all[@block(block).failed_tiers..] {
    columns = @columns(block, tier) else return :over_limit(Int.max_value())
    if columns != searched {
      match combination.find(columns, @plan.manifest.checksums[block], @limit) {
        :found(picks) => {
          @narrow(block, picks)
          return :matched
        }
        :over_limit(tries) => return :over_limit(tries)
        :no_match => searched = columns
      }
    }

    @block(block).failed_tiers += 1
  }

  :no_match
}

// Returns the terms to try for each file in the block, or none if they're beyond any limit. A file
// that has no candidate in this tier gets those of the first tier that it does have.
fn Search.columns(self, block: Size, tier: Tier) -> List<List<u64>>? {
  var columns = List<List<u64>>(), combinations = 1.0
  for file in @block(block).files {
    options = @options(file, block)
    likeliest = options.min_by(option => @rank(option)) else panic("each file has a candidate")
    last_rank = max(Int(tier), @rank(likeliest))

    // Files with a common header or padding have equal terms, and trying one tries them all.
    var terms = Set<u64>()
    for option in options {
      if @rank(option) <= last_rank { terms.add(option.term) }
    }

    combinations *= F64(terms.size)
    if combination.is_beyond_counting(combinations) { return none }
    columns.push(terms.keys())
  }

  columns
}

// Keeps every candidate that has the picked term, in any tier, for the file's other block to judge.
fn Search.narrow(edit self, block: Size, picks: [u64]) {
  for at, file in copy @block(block).files {
    kept = @options(file, block).filter(option => option.term == picks[at])
    @narrowed[file] = kept.map(option => option.candidate)
  }
}

// `term` is what the candidate's piece would XOR into one block's checksum.
type Option { candidate: Candidate, term: u64 }

fn Search.options(self, file: Size, block: Size) -> List<Option> {
  layout = @plan.manifest.layout
  piece = layout.piece(file, block)
  past_rest = Shift.by(layout.block_bytes(block).end - layout.file_bytes(file).start - piece.end)
  candidates = (copy @narrowed.get(file)) else @pool.candidates(@plan, file)
  candidates.map(candidate => {
    sum = if piece.start == 0 { candidate.head } else { candidate.tail }
    Option { candidate, term: past_rest.apply(sum) }
  })
}

// Returns the position of the option's tier.
fn Search.rank(self, option: Option) -> Int { Int(@tier_of(option.candidate.content)) }

fn Search.tier_of(self, content: Size) -> Tier {
  if @uses[content] == 0 { return :unused }
  if @uses[content] < @pool.contents[content].copies.size { :spare } else { :used_up }
}

// Uses up a copy of the file's content, if all of its shared blocks have matched. Any sooner, a
// missing file could take a content that only begins as it does.
fn Search.settle(edit self, file: Size) {
  if @shared_blocks_of(file).any(block => @block(block).state is not :matched) { return }
  if @choice(file) is some(choice) and not choice.has_rivals { @uses[choice.content] += 1 }
}

fn Search.shared_blocks_of(self, file: Size) -> List<Size> {
  blocks = @plan.manifest.layout.blocks_of(file)
  if blocks.size() == 0 { return [] }
  var ends: List<Size> = [blocks.start, blocks.end - 1]
  ends.dedup()
  ends.filter(block => @blocks.has(block))
}

fn Search.candidate_count(self, file: Size) -> Size {
  @narrowed.get(file)?.size else @pool.contents_for(@plan, file).size
}

fn Search.choice(self, file: Size) -> Choice? {
  content = if @narrowed.get(file) is some(kept) {
    kept[0].content
  } else {
    try @pool.contents_for(@plan, file).first()
  }

  Choice { content, has_rivals: @candidate_count(file) > 1 }
}

fn Search.proposal(self) -> Proposal {
  var over_limit = Map<Size, Int>()
  for block, shared in @blocks {
    if shared.state is :over_limit(tries) { over_limit[block] = tries }
  }

  choices = List.filled_by(@plan.manifest.paths.size, file => @choice(file))
  Proposal { choices, over_limit }
}

fn Search.block(self, block: Size) -> edit SharedBlock {
  @blocks.get(block) else panic("only shared blocks are searched")
}
