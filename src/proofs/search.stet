part of search

spec fn Search.is_about(self, plan: Plan, pool: Pool, limit: Limit) -> Bool {
  identical(@plan, plan) and identical(@pool, pool) and @limit == limit
}

// Whether it's the same search, no file has gained a candidate or lost its last, and each block
// that was decided still is.
spec fn Search.follows(self, earlier: Search) -> Bool {
  @is_about(earlier.plan, earlier.pool, earlier.limit)
    and shrinks(earlier.left(), @left())
    and every block: Size {
      if @is_undecided(block) { earlier.is_undecided(block) }
    }
}

spec fn Search.is_undecided(self, block: Size) -> Bool {
  @blocks.get(block) is some(shared) and shared.state is not :matched | :no_match
}

spec fn Search.is_over_limit(self, tries: Int) -> Bool {
  tries > @limit or tries == too_many_to_count
}

spec fn Search.is_sound(self) -> Bool {
  @has_sound_candidates()
    and every block, shared in @blocks { @is_sound_block(block, shared, shared.state) }
}

// Whether it would be sound if this block had this state.
spec fn Search.is_sound_if(self, changed: Size, state: State) -> Bool {
  @has_sound_candidates() and every block, shared in @blocks {
    @is_sound_block(block, shared, if block == changed { state } else { shared.state })
  }
}

spec fn Search.has_same_states(self, earlier: Search) -> Bool {
  every block: Size {
    @blocks.get(block)?.state == earlier.blocks.get(block)?.state
  }
}

spec fn Search.left(self) -> [List<Candidate>] { search_rules.left_after(@plan, @pool, @narrowed) }

spec fn Search.has_sound_candidates(self) -> Bool {
  (every block in 0..@plan.manifest.layout.block_count() {
    if @plan.manifest.layout.is_shared(block) { @blocks.has(block) }
  })
    and every file in 0..@plan.manifest.paths.size {
      is_fairly_narrowed(@plan.manifest, @left(), file, offered(@plan, @pool, file))
    }
}

spec fn Search.is_sound_block(self, block: Size, shared: SharedBlock, state: State) -> Bool {
  is_contested =
    search_rules.is_contested(@plan.manifest, search_rules.all_offered(@plan, @pool), block)
  lists_files(@plan.manifest.layout, block, shared.files)
    and (shared.tie is none or is_contested)
    and match state {
      :waiting => shared.failed_tiers.unhinted < tier_count
      :over_limit(tries) => shared.failed_tiers.unhinted < tier_count and @is_over_limit(tries)
      :contested => shared.failed_tiers.unhinted < tier_count and is_contested
      :matched => is_matched(@plan.manifest, @left(), block)
      :no_match => is_ruled_out(@plan.manifest, @left(), block)
    }
}

spec fn lists_files(layout: Layout, block: Size, files: [Size]) -> Bool {
  block < layout.block_count()
    and files.size > 0
    and files.map(file => Int(file)) == layout.files_touching(block)
}

spec fn Search.is_waiting(self, block: Size) -> Bool {
  @blocks.get(block) is some(shared) and shared.state is :waiting
}

spec fn is_queued(queue: Heap<Turn>, block: Size) -> Bool {
  any turn in queue.items() { turn.block == block }
}

spec fn Search.has_queued_all(self, queue: Heap<Turn>) -> Bool {
  every block, shared in @blocks { shared.state is not :waiting or is_queued(queue, block) }
}

spec fn Search.are_columns(
  self,
  block: Size,
  scope: Scope,
  columns: [List<u64>],
  has_all: Bool,
) -> Bool {
  files = @plan.manifest.layout.files_touching(block)
  columns.size == files.size
    and every at, file in files { @is_column(file, block, scope, columns[at], has_all) }
}

spec fn Search.is_column(
  self,
  file: Int,
  block: Size,
  scope: Scope,
  column: [u64],
  has_all: Bool,
) -> Bool {
  manifest = @plan.manifest
  (every term in column {
    search_rules.has_term(manifest, left_for(@left(), file), file, block, term)
      and column.count_of(term) == 1
  })
    and every candidate in left_for(@left(), file) {
      if @has_to_try(file, scope, candidate, has_all) {
        column.has(search_rules.term(manifest, file, block, candidate))
      }
    }
}

spec fn Search.has_to_try(
  self,
  file: Int,
  scope: Scope,
  candidate: Candidate,
  has_all: Bool,
) -> Bool {
  if @goes_by_hints(file, scope) { return @is_hinted(file, scope, candidate) }
  has_all or @is_unused(candidate)
}

spec fn Search.goes_by_hints(self, file: Int, scope: Scope) -> Bool {
  any candidate in left_for(@left(), file) { @is_hinted(file, scope, candidate) }
}

spec fn Search.is_hinted(self, file: Int, scope: Scope, candidate: Candidate) -> Bool {
  if scope is :unhinted or file < 0 or file >= @plan.manifest.paths.size { return false }
  if @hinted_contents(file, scope) returns contents { return contents.has(candidate.content) }
  false
}

// Whether each term is the picked one, or that of a candidate that's in no settled file. For a file
// that goes by its hints, it's that of a hinted candidate instead.
spec fn Search.is_variation(
  self,
  block: Size,
  scope: Scope,
  picked_terms: [u64],
  terms: [u64],
) -> Bool {
  manifest = @plan.manifest
  files = manifest.layout.files_touching(block)
  terms.size == files.size and every at, file in files {
    picked_terms.get(at) == terms[at] or any candidate in left_for(@left(), file) {
      @has_to_try(file, scope, candidate, false)
        and search_rules.term(manifest, file, block, candidate) == terms[at]
    }
  }
}

spec fn Search.is_unused(self, candidate: Candidate) -> Bool { @uses.get(candidate.content) == 0 }

spec fn has_no_match(columns: [List<u64>], target: u64) -> Bool {
  every picked_terms: List<u64> { not combination.is_match(columns, target, picked_terms) }
}

proof fn rules_out(search: Search, block: Size, columns: [List<u64>]) {
  spec manifest = search.plan.manifest

  require block < manifest.checksums.size and search.are_columns(block, :unhinted, columns, true)
  require has_no_match(columns, manifest.checksums[block])

  claim is_ruled_out(manifest, search.left(), block)
}

proof fn contests(search: Search, block: Size, scope: Scope, columns: [List<u64>]) {
  spec manifest = search.plan.manifest
  spec all = search_rules.all_offered(search.plan, search.pool)

  require search.has_sound_candidates()
  require block < manifest.checksums.size and search.are_columns(block, scope, columns, false)
  require combination.has_two_matches(columns, manifest.checksums[block])

  claim search_rules.is_contested(manifest, all, block)

  prove every terms: List<u64> {
    if combination.is_match(columns, manifest.checksums[block], terms) {
      search_rules.fits(manifest, all, block, terms)
    }
  }
}

// Whether `after` has just those of `before` that have the term.
spec fn keeps_term(
  manifest: Manifest,
  before: [Candidate],
  after: [Candidate],
  file: Int,
  block: Int,
  picked_term: u64,
) -> Bool {
  after.size <= before.size
    and (every kept in after {
      before.has(kept) and search_rules.term(manifest, file, block, kept) == picked_term
    })
    and every candidate in before {
      search_rules.term(manifest, file, block, candidate) != picked_term or after.has(candidate)
    }
}

spec fn is_narrowed_up_to(
  manifest: Manifest,
  before: [List<Candidate>],
  after: [List<Candidate>],
  block: Int,
  picked_terms: [u64],
  count: Int,
) -> Bool {
  files = manifest.layout.files_touching(block)
  0 <= count <= files.size
    and picked_terms.size == files.size
    and after.size == before.size
    and (every at in 0..count {
      keeps_term(
        manifest,
        left_for(before, files[at]),
        left_for(after, files[at]),
        files[at],
        block,
        picked_terms[at],
      )
    })
    and every file, candidates in before {
      after[file] == candidates or any at in 0..count { files[at] == file }
    }
}

// Whether no file has gained a candidate, or lost its last.
spec fn shrinks(before: [List<Candidate>], after: [List<Candidate>]) -> Bool {
  after.size == before.size and every file, candidates in before {
    (candidates.is_empty() or not after[file].is_empty())
      and after[file].size <= candidates.size
      and every kept in after[file] { candidates.has(kept) }
  }
}

proof fn shrinking_keeps_outcome(
  manifest: Manifest,
  before: [List<Candidate>],
  after: [List<Candidate>],
  block: Int,
) {
  require shrinks(before, after)
  claim if is_matched(manifest, before, block) { is_matched(manifest, after, block) }
  claim if is_ruled_out(manifest, before, block) { is_ruled_out(manifest, after, block) }

  prove every terms: List<u64> {
    if search_rules.must_give(manifest, before, block, terms) {
      search_rules.must_give(manifest, after, block, terms)
    }
  }

  prove every terms: List<u64> {
    if search_rules.can_give(manifest, after, block, terms) {
      search_rules.can_give(manifest, before, block, terms)
    }
  }
}

// Whether the proposal has the search's candidates and picks, and leaves open just its undecided
// blocks.
spec fn Search.is_behind(self, proposal: Proposal) -> Bool {
  identical(proposal.narrowed, @narrowed)
    and proposal.picks.size == @plan.manifest.paths.size
    and (every block: Size { proposal.leaves_open(block) == @is_undecided(block) })
    and every file, pick in proposal.picks { is_pick_from(pick, left_for(@left(), file)) }
}

proof fn following_keeps_all(earlier: Search, later: Search, plain: Proposal, hinted: Proposal) {
  spec manifest = earlier.plan.manifest

  require later.follows(earlier) and earlier.is_behind(plain) and later.is_behind(hinted)

  claim hinted.keeps_all_of(plain, earlier.plan, earlier.pool)

  prove every block in 0..manifest.layout.block_count() {
    if is_matched(manifest, earlier.left(), block) { is_matched(manifest, later.left(), block) }
  } by {
    shrinking_keeps_outcome(manifest, earlier.left(), later.left(), block)
  }
}

proof fn narrowing_matches(
  manifest: Manifest,
  before: [List<Candidate>],
  after: [List<Candidate>],
  block: Size,
  picked_terms: List<u64>,
) {
  require search_rules.can_give(manifest, before, block, picked_terms)
    and manifest.checksums.get(block) == combination.xor_of(picked_terms)
  require is_narrowed_up_to(manifest, before, after, block, picked_terms, picked_terms.size)
  claim shrinks(before, after) and is_matched(manifest, after, block)

  prove search_rules.must_give(manifest, after, block, picked_terms)
}

proof fn narrowing_is_fair(
  manifest: Manifest,
  before: [List<Candidate>],
  after: [List<Candidate>],
  block: Size,
  picked_terms: [u64],
  file: Int,
  all: [Candidate],
) {
  require shrinks(before, after)
    and is_matched(manifest, after, block)
    and block < manifest.checksums.size
  require is_narrowed_up_to(manifest, before, after, block, picked_terms, picked_terms.size)
  require is_fairly_narrowed(manifest, before, file, all)
  claim is_fairly_narrowed(manifest, after, file, all)

  prove every candidate in left_for(before, file) {
    left_for(after, file).has(candidate)
      or search_rules.disagrees(manifest, after, file, block, candidate)
  }

  prove every other in 0..manifest.checksums.size {
    every candidate in all {
      if search_rules.disagrees(manifest, before, file, other, candidate) {
        search_rules.disagrees(manifest, after, file, other, candidate)
      }
    }
  } by {
    shrinking_keeps_outcome(manifest, before, after, other)
  }
}

proof fn stays_sound(before: Search, after: Search, block: Size, picked_terms: List<u64>) {
  spec manifest = before.plan.manifest

  require before.is_sound()
  require identical(after, Search { ..before, narrowed: after.narrowed })
  require search_rules.can_give(manifest, before.left(), block, picked_terms)
    and manifest.checksums.get(block) == combination.xor_of(picked_terms)
  require is_narrowed_up_to(
    manifest,
    before.left(),
    after.left(),
    block,
    picked_terms,
    picked_terms.size,
  )

  claim after.is_sound() and is_matched(manifest, after.left(), block)
  claim shrinks(before.left(), after.left())

  narrowing_matches(manifest, before.left(), after.left(), block, picked_terms)
  prove every file in 0..manifest.paths.size {
    is_fairly_narrowed(manifest, after.left(), file, offered(after.plan, after.pool, file))
  } by {
    narrowing_is_fair(
      manifest,
      before.left(),
      after.left(),
      block,
      picked_terms,
      file,
      offered(after.plan, after.pool, file),
    )
  }

  prove every other, shared in after.blocks {
    after.is_sound_block(other, shared, shared.state)
  } by {
    shrinking_keeps_outcome(manifest, before.left(), after.left(), other)
  }
}
