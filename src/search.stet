// Proposes a content for each file. It only proposes: verdict.stet decides what's confirmed.
//
// Inner blocks have already decided the candidates of the larger files, so the search is over the
// other blocks, which are called shared. It takes the one with the fewest combinations first. A
// match narrows the candidates of the files at that block's ends, which makes their other blocks
// cheaper, and so the search works outward.
//
// A block that doesn't match narrows nothing, and the limit is for each block. So a missing file
// neither misleads the search of other blocks nor uses up their tries. A block that several
// combinations fit narrows nothing either, and waits for other matches to leave it just one.
part hinted_search, proofs/search

import ./combination { too_many_to_count }
import ./fingerprint { Plan }
import ./hints { Hints }
import ./layout { Layout }
import ./manifest { Manifest }
import ./pool { Candidate, Pool }
import ./search_rules { is_fairly_narrowed, is_matched, is_ruled_out, left_for, offered }
import ./shift { Shift }

pub type Limit = Int where it >= 1

// `has_rivals` says that other contents fit just as well.
pub data Pick { content: Size, has_rivals: Bool }

// `picks` has an item for each file. `over_limit` has the tries that each such block would take,
// and `contested` has the blocks that several combinations fit. `misfits` has the blocks over the
// limit where a hinted search ruled out all its combinations.
// Only claims can see `narrowed`, which has the candidates of the files in matched blocks.
pub data Proposal {
  picks: List<Pick?>,
  over_limit: Map<Size, Int>,
  contested: Set<Size> = Set(),
  misfits: Set<Size> = Set(),
  narrowed: ProofOnly<Map<Size, List<Candidate>>> = proof_only(Map()),
}

pub spec fn Proposal.leaves_open(self, block: Int) -> Bool {
  @over_limit.has(block) or @contested.has(block)
}

// Whether no block has been opened or has lost its match, and each file that had just one
// candidate has the same pick.
pub spec fn Proposal.keeps_all_of(self, plain: Proposal, plan: Plan, pool: Pool) -> Bool {
  before = search_rules.left_after(plan, pool, plain.narrowed)
  after = search_rules.left_after(plan, pool, @narrowed)
  (every block in 0..plan.manifest.layout.block_count() {
    (plain.leaves_open(block) or not @leaves_open(block))
      and if is_matched(plan.manifest, before, block) { is_matched(plan.manifest, after, block) }
  })
    and every file, pick in plain.picks {
      if left_for(before, file).size == 1 { @picks.get(file) == some(pick) }
    }
}

pub fn propose(plan: Plan, pool: Pool, limit: Limit, hints: Hints) -> Proposal {
  spec manifest = plan.manifest
  spec left = search_rules.left_after(plan, pool, result.narrowed)

  // It gives up on no block without recording it.
  claim every block in 0..manifest.layout.block_count() {
    if manifest.layout.is_shared(block) and not result.leaves_open(block) {
      is_matched(manifest, left, block) or is_ruled_out(manifest, left, block)
    }
  }

  claim every _, tries in result.over_limit { tries > limit or tries == too_many_to_count }
  claim every block in result.contested {
    search_rules.is_contested(manifest, search_rules.all_offered(plan, pool), block)
  }

  // Only a match takes candidates away, so a missing file can't.
  claim every file in 0..manifest.paths.size {
    is_fairly_narrowed(manifest, left, file, offered(plan, pool, file))
  }

  claim result.picks.size == manifest.paths.size
  claim every file, pick in result.picks { is_pick_from(pick, left_for(left, file)) }

  // Hints, however wrong, undo nothing that the search does without them.
  claim if search_without_hints(plan, pool, limit) returns first {
    if first.proposal() returns plain {
      result.keeps_all_of(plain, plan, pool) and if hints.is_empty() { identical(result, plain) }
    }
  }

  claim every block in result.misfits { result.over_limit.has(block) }

  var search = search_without_hints(plan, pool, limit)
  spec unhinted = search
  if not hints.is_empty() { search.use_hints(hints) }
  proposal = search.proposal()
  prove if unhinted.proposal() returns plain { proposal.keeps_all_of(plain, plan, pool) } by {
    if unhinted.proposal() returns plain { following_keeps_all(unhinted, search, plain, proposal) }
  }

  proposal
}

fn search_without_hints(plan: Plan, pool: Pool, limit: Limit) -> Search {
  claim result.is_sound() and result.is_about(plan, pool, limit)
  claim every _, shared in result.blocks { shared.state is not :waiting }

  var search = Search.new(plan, pool, limit)
  search.exhaust()
  search
}

// A missing file doesn't keep a block that it isn't in from being solved. `right` has what each
// file's candidate would be. Nothing is asked of the files outside this block, except that no other
// block has matched by luck.
pub proof fn losses_elsewhere_do_no_harm(
  plan: Plan,
  pool: Pool,
  limit: Limit,
  hints: Hints,
  right: [Candidate],
  block: Size,
) {
  spec manifest = plan.manifest

  require right.size == manifest.paths.size and block < manifest.checksums.size
  require manifest.layout.is_shared(block)
    and search_rules.has_right_files(plan, pool, right, block)

  claim if propose(plan, pool, limit, hints) returns proposal {
    left = search_rules.left_after(plan, pool, proposal.narrowed)
    if search_rules.has_no_lucky_match(manifest, left, right) {
      proposal.leaves_open(block) or search_rules.is_solved(manifest, left, right, block)
    }
  }

  if propose(plan, pool, limit, hints) returns proposal {
    left = search_rules.left_after(plan, pool, proposal.narrowed)
    if search_rules.has_no_lucky_match(manifest, left, right) {
      prove every file in manifest.layout.files_touching(block) {
        left_for(left, file).has(right[file])
      }

      prove search_rules.can_give(
        manifest,
        left,
        block,
        search_rules.terms_of(manifest, right, block),
      )
      prove not is_ruled_out(manifest, left, block)
    }
  }
}

// Whether the pick is the first of the candidates, and any others are its rivals.
pub spec fn is_pick_from(pick: Pick?, candidates: [Candidate]) -> Bool {
  if candidates.first() is some(first) {
    pick == Pick { content: first.content, has_rivals: candidates.size > 1 }
  }
}

type State = waiting | matched | no_match | contested | over_limit(Int)

// `tie` has the columns in which a search last found several matches.
type SharedBlock {
  files: List<Size>,
  state: State = :waiting,
  failed_tiers: FailedTiers = FailedTiers {},
  tie: List<List<u64>>? = none,
}

// Which of their candidates a block's files try. A file that the hints leave with none is unhinted.
type Scope = unhinted | pointed_at | same_folder

// A block is searched among more and more contents, since there are few in the likeliest tier.
type Tier =
  | unused   // in no settled file
  | spare    // has more copies than settled files
  | used_up  // still possible, as two files may have the same bytes and one copy between them

const tier_count = Tier.all.size

// How many tiers have had no match in each scope, so that a later sweep needn't repeat them.
type FailedTiers { unhinted: Size = 0, pointed_at: Size = 0, same_folder: Size = 0 }

fn FailedTiers.in_scope(self, scope: Scope) -> edit Size {
  match scope {
    :unhinted => @unhinted
    :pointed_at => @pointed_at
    :same_folder => @same_folder
  }
}

type Search {
  plan: read Plan,
  pool: read Pool,
  limit: Limit,
  hints: read Hints? = none,
  blocks: Map<Size, SharedBlock> = Map(),
  narrowed: Map<Size, List<Candidate>> = Map(),  // for the files that are in a matched block
  uses: List<Int>,                               // how many settled files have each content
  has_copies: Bool,                              // whether any content could ever be spare
}

fn Search.new(plan: Plan, pool: Pool, limit: Limit) -> Search {
  claim result.is_sound() and result.is_about(plan, pool, limit)

  layout = plan.manifest.layout
  uses = List.filled(pool.contents.size, 0)
  has_copies = pool.contents.any(content => content.copies.size > 1)
  var search = Search { plan, pool, limit, blocks: shared_blocks(layout), uses, has_copies }

  for file in 0..layout.file_count() { search.settle(file) }

  search
}

fn shared_blocks(layout: Layout) -> Map<Size, SharedBlock> {
  claim every block in 0..layout.block_count() {
    if layout.is_shared(block) { result.has(block) }
  }

  claim every block, shared in result {
    lists_files(layout, block, shared.files)
      and shared.state is :waiting
      and shared.failed_tiers.unhinted == 0
      and shared.tie is none
  }

  var blocks = Map<Size, SharedBlock>()
  for block in 0..layout.block_count() {
    files = layout.files_in(block)
    if not layout.is_inner(files[0], block) { blocks[block] = SharedBlock { files } }
  }

  blocks
}

// Whether a block that's over the limit may go on to its hints.
type Mode = without_hints | with_hints

// Goes as far as it can without hints.
fn Search.exhaust(edit self) {
  proved require @is_sound()
  claim @is_sound() and @follows(old self)
  claim every _, shared in @blocks { shared.state is not :waiting }

  // Each match leaves fewer unused contents, which may bring any block under the limit.
  while @sweep(:without_hints) {}
}

// Tries each undecided block, cheapest first. Returns whether any of them matched.
fn Search.sweep(edit self, mode: Mode) -> Bool {
  proved require @is_sound()
  claim @is_sound() and @follows(old self)
  claim every _, shared in @blocks { shared.state is not :waiting }

  var queue = Heap<Turn>(), has_matched = false
  blocks = @blocks.keys()
  for at, block in blocks {
    invariant @is_sound() and @follows(old self)
    invariant every each, shared in @blocks {
      shared.state is not :waiting or is_queued(queue, each) or blocks[at..].has(each)
    }

    @enqueue(edit queue, block, mode)
  }

  while queue.pop(is_sooner) is some(turn) {
    invariant @is_sound() and @follows(old self) and @has_queued_all(queue)

    block = turn.block
    if @block(block).state is not :waiting { continue }
    match @decide(block, turn.mode) {
      :matched => {
        has_matched = true
        @work_outward(edit queue, block)
      }
      // Its hints wait, since working outward from the last match may yet bring it under the limit.
      :over_limit(_) if mode is :with_hints and turn.mode is :without_hints =>
        @enqueue(edit queue, block, :with_hints)
      else => {}
    }
  }

  has_matched
}

// Gives the block its new state, and returns that.
fn Search.decide(edit self, block: Size, mode: Mode) -> State {
  proved require @is_sound() and @is_waiting(block)
  claim @is_sound() and @follows(old self)
  claim every each: Size {
    if @is_waiting(each) { each != block and (old self).is_waiting(each) }
  }

  var state = @attempt(block, :unhinted)
  if mode is :with_hints and state is :over_limit(tries) {
    state = @attempt_with_hints(block, tries)
  }

  @block(block).state = state
  state
}

// Settles the files of a block that has matched, and queues their other blocks.
fn Search.work_outward(edit self, edit queue: Heap<Turn>, block: Size) {
  proved require @is_sound() and @has_queued_all(queue)
  claim @is_sound() and @follows(old self) and @has_queued_all(queue)

  for file in copy @block(block).files {
    invariant @is_sound() and @follows(old self) and @has_queued_all(queue)

    @settle(file)
    for neighbor in @shared_blocks_of(file) {
      invariant @is_sound() and @follows(old self) and @has_queued_all(queue)

      @block(neighbor).failed_tiers = FailedTiers {}
      @enqueue(edit queue, neighbor, :without_hints)
    }
  }
}

// `cost` is the logarithm of the block's combinations, which may be too many for a number.
type Turn { mode: Mode, cost: F64, block: Size }

// Turns with hints come last.
fn is_sooner(a: Turn, b: Turn) -> Bool {
  (a.mode is :with_hints, a.cost, a.block) < (b.mode is :with_hints, b.cost, b.block)
}

fn Search.enqueue(edit self, edit queue: Heap<Turn>, block: Size, mode: Mode) {
  proved require @is_sound()
  claim @is_sound() and @follows(old self)
  claim every each, shared in @blocks {
    if shared.state is :waiting {
      is_queued(queue, each)
        or (each != block and (old self).is_waiting(each) and not is_queued(old queue, each))
    }
  }

  if @block(block).state is :matched | :no_match { return }
  @block(block).state = :waiting
  cost = @block(block).files.sum(file => F64(max(@candidate_count(file), 1)).ln())
  queue.push(Turn { mode, cost, block }, is_sooner)
}

fn Search.attempt(edit self, block: Size, scope: Scope) -> State {
  proved require @is_sound() and @is_waiting(block)
  claim if result is not :no_match or scope is :unhinted { @is_sound_if(block, result) }
  claim if result is :over_limit(_) or (result is :no_match and scope is not :unhinted) {
    @is_sound()
  }

  claim @follows(old self) and @has_same_states(old self) and result is not :waiting

  if @block(block).files.any(file => @candidate_count(file) == 0) { return :no_match }

  var searched = List<List<u64>>()
  first = @block(block).failed_tiers.in_scope(scope)
  for at, tier in Tier.all[first..] {
    invariant @follows(old self) and @has_same_states(old self)
    invariant @is_sound_if(
      block,
      if first + at < tier_count or scope is not :unhinted { :waiting } else { :no_match },
    )
    invariant @blocks[block].failed_tiers.in_scope(scope) == first + at
    invariant searched.is_empty() or has_no_match(searched, @plan.manifest.checksums[block])

    columns = @columns_to_search(block, scope, tier) else return :over_limit(too_many_to_count)
    if columns != searched {
      match combination.find(columns, @plan.manifest.checksums[block], @limit) {
        :found(picked_terms) => {
          prove every terms: List<u64> {
            if @is_variation(block, scope, picked_terms, terms) {
              terms.size == columns.size and every place, term in terms { columns[place].has(term) }
            }
          }

          @narrow(block, picked_terms, proof_only(scope))
          return :matched
        }
        :several => {
          proof contests(self, block, scope, columns)
          @block(block).tie = columns
          return :contested
        }
        :over_limit(tries) => return :over_limit(tries)
        :no_match => searched = columns
      }
    }

    prove if tier is :used_up and scope is :unhinted {
      is_ruled_out(@plan.manifest, @left(), block)
    } by {
      rules_out(self, block, searched)
    }

    @block(block).failed_tiers.in_scope(scope) += 1
  }

  :no_match
}

// If the right combination has a spare content, a wrong one could be the only match among the
// unused. So the spare ones are only left out where they'd put the search over the limit.
fn Search.columns_to_search(self, block: Size, scope: Scope, tier: Tier) -> List<List<u64>>? {
  proved require @is_sound() and @blocks.has(block)
  claim if result is some(found) { @are_columns(block, scope, found, tier is :used_up) }

  if tier is :unused
      and @has_copies
      and @columns(block, scope, :spare) is some(wider)
      and combination.is_within_limit(wider, @limit) {
    return wider
  }

  @columns(block, scope, tier)
}

// Returns the terms to try for each file in the block, or none if they're beyond any limit. A file
// that has no candidate in this tier gets those of the first tier that it does have.
fn Search.columns(self, block: Size, scope: Scope, tier: Tier) -> List<List<u64>>? {
  proved require @is_sound() and @blocks.has(block)
  claim if result is some(found) { @are_columns(block, scope, found, tier is :used_up) }

  var columns = List<List<u64>>(), combinations = 1.0
  for at, file in @block(block).files {
    invariant columns.size == at
    invariant every done in 0..at {
      @is_column(@blocks[block].files[done], block, scope, columns[done], tier is :used_up)
    }

    terms = @hinted_column(file, block, scope) else @column(file, block, tier)
    combinations *= F64(terms.size)
    if combination.is_beyond_counting(combinations) { return none }
    columns.push(terms)
  }

  columns
}

fn Search.column(self, file: Size, block: Size, tier: Tier) -> List<u64> {
  proved require @plan.manifest.layout.touches(block, file)
  claim @is_column(file, block, :unhinted, result, tier is :used_up)

  options = @options(file, block)
  likeliest = options.min_by(option => @rank(option)) else panic("each file has a candidate")
  last_rank = max(Int(tier), @rank(likeliest))

  terms = distinct_terms(options, option => @rank(option) <= last_rank)
  prove every option in options {
    if tier is :used_up or @is_unused(option.candidate) { terms.has(option.term) }
  }

  terms
}

// Files with a common header or padding have equal terms, and trying one tries them all.
fn distinct_terms(options: [Option], is_tried: pure fn(Option) -> Bool) -> List<u64> {
  var terms = Set<u64>()
  for at, option in options {
    invariant every term in terms {
      any each in options { each.term == term and is_tried(each) }
    }

    invariant every done in 0..at {
      if is_tried(options[done]) { terms.has(options[done].term) }
    }

    if is_tried(option) { terms.add(option.term) }
  }

  terms.keys()
}

// Keeps every candidate that has the picked term, in any tier and whatever the hints say, for the
// file's other block to judge.
fn Search.narrow(edit self, block: Size, picked_terms: [u64], scope: ProofOnly<Scope>) {
  spec manifest = (old @plan).manifest
  proved require @is_sound() and @blocks.has(block)
  proved require search_rules.can_give(manifest, @left(), block, picked_terms)
    and @plan.manifest.checksums[block] == combination.xor_of(picked_terms)

  // Swapping unused contents for any of the picked ones never gives another match. A file that goes
  // by its hints is only compared with its other hinted candidates.
  proved require every terms: List<u64> {
    if @is_variation(block, scope, picked_terms, terms)
        and @plan.manifest.checksums[block] == combination.xor_of(terms) {
      terms == picked_terms
    }
  }

  claim @is_sound() and is_matched(@plan.manifest, @left(), block)
  claim shrinks((old self).left(), @left())
  claim identical(self, Search { ..old self, narrowed: @narrowed })

  files = copy @block(block).files
  for at, file in files {
    invariant identical(self, Search { ..old self, narrowed: @narrowed })
    invariant is_narrowed_up_to(manifest, (old self).left(), @left(), block, picked_terms, at)

    kept = @options(file, block).filter(option => option.term == picked_terms[at])
    candidates = kept.map(option => option.candidate)
    prove keeps_term(
      manifest,
      left_for((old self).left(), file),
      candidates,
      file,
      block,
      picked_terms[at],
    )
    @narrowed[file] = candidates
  }

  proof stays_sound(old self, self, block, picked_terms)
}

// `term` is what the candidate's piece would XOR into one block's checksum.
type Option { candidate: Candidate, term: u64 }

fn Search.options(self, file: Size, block: Size) -> List<Option> {
  proved require @plan.manifest.layout.touches(block, file)
  claim result.map(option => option.candidate) == left_for(@left(), file)
  claim every option in result {
    option.term == search_rules.term(@plan.manifest, file, block, option.candidate)
  }

  layout = @plan.manifest.layout
  piece = layout.piece(file, block)
  rest = layout.block_bytes(block).end - layout.file_bytes(file).start - piece.end
  past_rest = Shift.by(@plan.manifest.version, rest)
  candidates = (copy @narrowed.get(file)) else @pool.candidates(@plan, file)
  candidates.map(candidate => {
    sum = if piece.start == 0 { candidate.head } else { candidate.tail }
    Option { candidate, term: past_rest.apply(sum) }
  })
}

// Returns the position of the option's tier.
fn Search.rank(self, option: Option) -> Int { Int(@tier_of(option.candidate.content)) }

fn Search.tier_of(self, content: Size) -> Tier {
  if @uses[content] == 0 { return :unused }
  if @uses[content] < @pool.contents[content].copies.size { :spare } else { :used_up }
}

// Uses up a copy of the file's content, if all of its shared blocks have matched. Any sooner, a
// missing file could take a content that only begins as it does.
fn Search.settle(edit self, file: Size) {
  if @shared_blocks_of(file).any(block => @block(block).state is not :matched) { return }
  if @pick(file) is some(pick) and not pick.has_rivals { @uses[pick.content] += 1 }
}

fn Search.shared_blocks_of(self, file: Size) -> List<Size> {
  blocks = @plan.manifest.layout.blocks_of(file)
  if blocks.size() == 0 { return [] }
  var ends: List<Size> = [blocks.start, blocks.end - 1]
  ends.dedup()
  ends.filter(block => @blocks.has(block))
}

fn Search.candidate_count(self, file: Size) -> Size {
  @narrowed.get(file)?.size else @pool.contents_for(@plan, file).size
}

fn Search.pick(self, file: Size) -> Pick? {
  claim is_pick_from(result, left_for(@left(), file))

  content = if @narrowed.get(file) is some(kept) {
    kept[0].content
  } else {
    try @pool.contents_for(@plan, file).first()
  }

  Pick { content, has_rivals: @candidate_count(file) > 1 }
}

fn Search.proposal(self) -> Proposal {
  claim identical(result.narrowed, @narrowed) and result.picks.size == @plan.manifest.paths.size
  claim every block, shared in @blocks {
    if shared.state is :over_limit(_) { result.over_limit.has(block) }
  }

  claim every block: Size {
    result.contested.has(block) == (@blocks.get(block)?.state == some(State.contested))
  }

  claim every block, tries in result.over_limit {
    @blocks.get(block)?.state == some(State.over_limit(tries))
  }

  claim every block in result.misfits { result.over_limit.has(block) }
  claim every file, pick in result.picks { is_pick_from(pick, left_for(@left(), file)) }
  claim if (every _, shared in @blocks { shared.state is not :waiting }) { @is_behind(result) }

  var over_limit = Map<Size, Int>(), contested = Set<Size>(), misfits = Set<Size>()
  for block, shared in @blocks {
    if shared.state is :over_limit(tries) {
      over_limit[block] = tries
      if shared.has_misfit() { misfits.add(block) }
    }

    if shared.state is :contested { contested.add(block) }
  }

  picks = List.filled_by(@plan.manifest.paths.size, file => @pick(file))
  Proposal { picks, over_limit, contested, misfits, narrowed: proof_only(@narrowed) }
}

fn Search.block(self, block: Size) -> edit SharedBlock {
  @blocks.get(block) else panic("only shared blocks are searched")
}
