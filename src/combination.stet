// Picks one number from each of several columns, so that their XOR is a given target.
//
// It meets in the middle: it stores the XORs for some of the columns, and looks up what each
// combination of the others still needs. So a million by a million takes two million tries.
part proofs/combination

// This bounds memory. Once it's reached, the other side takes on the rest of the work.
const max_stored = 1 << 22

// `over_limit` holds the tries that the search would take, or the largest Int if they're more.
pub type Outcome = found(List<u64>) | no_match | over_limit(Int)

// Whether any columns with this many combinations would take more tries than an Int can count.
pub fn is_beyond_counting(combinations: F64) -> Bool {
  combinations > F64(max_stored) * F64(Int.max_value())
}

// Whether the picks are one from each column, and their XOR is the target.
pub spec fn is_match(columns: [List<u64>], target: u64, picks: [u64]) -> Bool {
  picks.size == columns.size
    and (every column, pick in picks { columns[column].has(pick) })
    and xor_of(picks) == target
}

pub spec fn xor_of(values: [u64]) -> u64 {
  if values.is_empty() { 0 } else { values[0] ^ xor_of(values[1..]) }
}

// A search that couldn't finish within `limit` tries isn't begun, so `no_match` is always certain.
// Only tests pass `room`, the most XORs to store.
pub fn find(columns: [List<u64>], target: u64, limit: Int, room: Int = max_stored) -> Outcome {
  claim if result is :found(picks) { is_match(columns, target, picks) }

  // It never chooses between two matches.
  claim if result is :found(picks) {
    every other: List<u64> {
      if is_match(columns, target, other) { other == picks }
    }
  }

  claim if result is :no_match {
    every picks: List<u64> { not is_match(columns, target, picks) }
  }

  claim if result is :over_limit(needed) { needed > limit or needed == Int.max_value() }

  if columns.any(column => column.is_empty()) { return :no_match }

  (stored, probed) = split(columns, room)
  tries = if stored.count == 1 { probed.count } else { stored.count.saturating_add(probed.count) }
  if tries > limit or tries == Int.max_value() { return :over_limit(tries) }

  var picks = columns.map(column => column[0]), wanted = target
  for at, column in columns {
    invariant wanted ^ xor_of(fixed(columns)[at..]) == target ^ xor_of(fixed(columns))

    prove xor_of(fixed(columns)[at..]) == fixed(columns)[at] ^ xor_of(fixed(columns)[at + 1..])
    if column.size == 1 { wanted ^= column[0] }
  }

  prove wanted == target ^ xor_of(fixed(columns))
  (partner, number) = meet(columns, stored, probed, wanted) else {
    prove every other: List<u64> {
      if is_match(columns, target, other) { false }
    } by {
      a_match_meets(columns, stored, probed, target, other)
    }

    return :no_match
  }

  stored.pick(columns, partner, edit picks)
  probed.pick(columns, number, edit picks)
  prove picked(picks, stored.members) == digits(columns, stored.members, partner)
  proof xor_splits(columns, stored.members, probed.members, picks)
  :found(picks)
}

// Returns the numbers of a combination from each side that have the wanted XOR between them.
fn meet(columns: [List<u64>], stored: Side, probed: Side, wanted: u64) -> (Int, Int)? {
  claim if result is some((first, second)) {
    first >= 0
      and second >= 0
      and stored.xor_at(columns, first) == wanted ^ probed.xor_at(columns, second)
  }

  claim if result is none { not can_meet(columns, stored, probed, wanted) }

  var numbers_by_xor = Map<u64, Int>()
  for number in 0..stored.count {
    invariant every xor, earlier in numbers_by_xor {
      earlier >= 0 and xor == stored.xor_at(columns, earlier)
    }

    invariant every earlier in 0..number { numbers_by_xor.has(stored.xor_at(columns, earlier)) }

    numbers_by_xor[stored.xor(columns, number)] = number
  }

  for number in 0..probed.count {
    // None of the earlier ones has a partner.
    invariant every earlier in 0..number {
      not numbers_by_xor.has(wanted ^ probed.xor_at(columns, earlier))
    }

    partner = numbers_by_xor.get(wanted ^ probed.xor(columns, number)) else continue
    return (partner, number)
  }

  none
}

// Some of the columns. Their `count` combinations are numbered with a digit for each column.
type Side { members: List<Size> = [], count: Int = 1 }

// Shares out the columns that offer a choice about evenly. The first side is the one to store.
fn split(columns: [List<u64>], room: Int) -> (Side, Side) {
  claim is_split(columns, result.0.members + result.1.members)
  claim is_counted(columns, result.0) and is_counted(columns, result.1)

  var choices = List.filled_by(columns.size, column => Size(column))
  choices.retain(column => columns[column].size > 1)
  choices.sort_by(column => -columns[column].size)
  prove is_split(columns, choices)

  var stored = Side {}, probed = Side {}
  for at, column in choices {
    invariant is_permutation(stored.members + probed.members, choices[..at])

    size = columns[column].size
    has_room = stored.count.saturating_mul(size) <= room
    edit side = if has_room and stored.count < probed.count { stored } else { probed }
    proof one_more_member(columns, side.members, column)
    side.members.push(column)
    side.count = side.count.saturating_mul(size)
  }

  (stored, probed)
}

// Sets the picks of this side's columns to those of its combination with this number.
fn Side.pick(self, columns: [List<u64>], number: Int, edit picks: List<u64>) {
  proved require number >= 0 and are_distinct(@members) and picks.size == columns.size
  proved require every column in @members { column < columns.size and columns[column].size > 0 }
  claim picks.size == columns.size
  claim picked(picks, @members) == digits(columns, @members, number)
  claim every column, pick in picks {
    if @members.has(column) { columns[column].has(pick) } else { pick == (old picks)[column] }
  }

  var rest = number
  for at, column in @members {
    invariant picked(picks, @members[..at]) + digits(columns, @members[at..], rest)
      == digits(columns, @members, number)
    invariant every each, pick in picks {
      if @members[..at].has(each) { columns[each].has(pick) } else { pick == (old picks)[each] }
    }

    values = columns[column]
    picks[column] = values[rest % values.size]
    rest /= values.size
  }
}

fn Side.xor(self, columns: [List<u64>], number: Int) -> u64 {
  proved require number >= 0
  claim result == @xor_at(columns, number)

  var total: u64 = 0, rest = number
  for at, column in @members {
    invariant rest >= 0
    invariant total ^ xor_of(digits(columns, @members[at..], rest)) == @xor_at(columns, number)

    values = columns[column]
    spec done = total
    total ^= values[rest % values.size]
    prove done ^ xor_of(digits(columns, @members[at..], rest))
        == total ^ xor_of(digits(columns, @members[at + 1..], rest / values.size)) by {
      first_digit(columns, @members[at..], rest)
    }

    rest /= values.size
  }

  total
}
