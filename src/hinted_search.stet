// Searches the blocks that stay over the limit, among just the candidates that hints point at.
//
// The user's hints wait until the search can get no further without them. No match is ever undone,
// so a wrong hint can't take anything away.
part of search

const hinted_scopes: List<Scope> = [:pointed_at, :same_folder]

// Goes on from where `exhaust` stopped.
fn Search.use_hints(edit self, hints: Hints) {
  from hints

  proved require @is_sound()
  claim @is_sound() and @follows(old self)
  claim every _, shared in @blocks { shared.state is not :waiting }

  @hints = hints
  while @sweep(:with_hints) { @exhaust() }
}

// The block would take `tries` without hints. If it stays over the limit, it needs the fewest tries
// of the searches that it has left.
fn Search.attempt_with_hints(edit self, block: Size, tries: Int) -> State {
  proved require @is_sound() and @is_waiting(block) and @is_over_limit(tries)
  claim @is_sound_if(block, result) and @follows(old self)
  claim @has_same_states(old self) and result is not :waiting

  var fewest = tries
  for scope in hinted_scopes {
    invariant @is_sound() and @follows(old self) and @has_same_states(old self)
    invariant @is_over_limit(fewest)

    if not @has_hints(block, scope) { continue }
    if @is_still_tied(block) { return :contested }
    match @attempt(block, scope) {
      :over_limit(needed) => fewest = min(fewest, needed)
      :no_match => {}  // That only shows that the hints are wrong.
      decided => return decided
    }
  }

  :over_limit(fewest)
}

fn Search.has_hints(self, block: Size, scope: Scope) -> Bool {
  proved require @is_sound() and @blocks.has(block)

  @block(block).files.any(file => @hinted_column(file, block, scope) is not none)
}

// A hinted search may leave out one side of a tie that another search found, and so break it.
fn Search.is_still_tied(self, block: Size) -> Bool {
  proved require @is_sound() and @blocks.has(block)
  claim if result { @blocks[block].tie is not none }

  tie = @block(block).tie else return false
  var columns = List<List<u64>>()
  for at, file in @block(block).files {
    left = Set.of(@options(file, block).map(option => option.term))
    columns.push(tie[at].filter(term => left.has(term)))
  }

  combination.find(columns, @plan.manifest.checksums[block], @limit) is :several | :over_limit(_)
}

// Returns the terms of the file's hinted candidates, in whatever tier, or none if it has none.
fn Search.hinted_column(self, file: Size, block: Size, scope: Scope) -> List<u64>? {
  proved require @plan.manifest.layout.touches(block, file)
  claim (result is not none) == @goes_by_hints(file, scope)
  claim if result is some(column) { @is_column(file, block, scope, column, true) }

  contents = @hinted_contents(file, scope)
  if contents.is_empty() { return none }

  terms = distinct_terms(@options(file, block), option => contents.has(option.candidate.content))
  if terms.is_empty() { none } else { terms }
}

fn Search.hinted_contents(self, file: Size, scope: Scope) -> Set<Size> {
  hints = @hints else return Set()
  manifest = @plan.manifest
  match scope {
    :unhinted => Set()
    :pointed_at => hints.pointed_at(manifest.paths[file])
    :same_folder =>
      hints.in_same_folder(manifest.paths[file], manifest.layout.file_bytes(file).size())
  }
}

fn SharedBlock.has_misfit(self) -> Bool {
  hinted_scopes.any(scope => @failed_tiers.in_scope(scope) == tier_count)
}
