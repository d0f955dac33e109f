// Picks one number from each of several columns, so that their XOR is a given target.
//
// It meets in the middle: it stores the XORs for some of the columns, and looks up what each
// combination of the others still needs. So a million by a million takes two million tries.
part proofs/combination

// This bounds memory. Once it's reached, the other side takes on the rest of the work.
const max_stored = 1 << 22

// A count of tries stops here, and is then over any limit.
pub const too_many_to_count = Int.max_value()

// `found` is the only match. `over_limit` holds the tries that the search would take, which may be
// `too_many_to_count`.
pub type Outcome = found(List<u64>) | several | no_match | over_limit(Int)

// Whether any columns with this many combinations would take more tries than an Int can count.
pub fn is_beyond_counting(combinations: F64) -> Bool {
  combinations > F64(max_stored) * F64(too_many_to_count)
}

// Whether the picks are one from each column, and their XOR is the target.
pub spec fn is_match(columns: [List<u64>], target: u64, picks: [u64]) -> Bool {
  picks.size == columns.size
    and (every column, pick in picks { columns[column].has(pick) })
    and xor_of(picks) == target
}

pub spec fn has_two_matches(columns: [List<u64>], target: u64) -> Bool {
  any first: List<u64> {
    any second: List<u64> {
      first != second and is_match(columns, target, first) and is_match(columns, target, second)
    }
  }
}

pub spec fn has_no_repeats(columns: [List<u64>]) -> Bool {
  every column in columns {
    every value in column { column.count_of(value) == 1 }
  }
}

pub spec fn xor_of(values: [u64]) -> u64 {
  if values.is_empty() { 0 } else { values[0] ^ xor_of(values[1..]) }
}

// A search that couldn't finish within `limit` tries isn't begun, so `no_match` is always certain.
// A number that a column has twice counts as two choices. Only tests pass `room`, the most XORs to
// store.
pub fn find(columns: [List<u64>], target: u64, limit: Int, room: Int = max_stored) -> Outcome {
  claim if result is :found(picks) { is_match(columns, target, picks) }

  // It never chooses between two matches.
  claim if result is :found(picks) {
    every other: List<u64> {
      if is_match(columns, target, other) { other == picks }
    }
  }

  // It only says that there are several if there are.
  claim if result is :several and has_no_repeats(columns) { has_two_matches(columns, target) }

  claim if result is :no_match {
    every picks: List<u64> { not is_match(columns, target, picks) }
  }

  claim if result is :over_limit(needed) { needed > limit or needed == too_many_to_count }

  if columns.any(column => column.is_empty()) { return :no_match }

  (stored, probed) = split(columns, room)
  tries = tries_for(stored, probed)
  if is_too_many(tries, limit) { return :over_limit(tries) }

  var picks = columns.map(column => column[0]), wanted = target
  for at, column in columns {
    invariant wanted ^ xor_of(fixed(columns)[at..]) == target ^ xor_of(fixed(columns))

    prove xor_of(fixed(columns)[at..]) == fixed(columns)[at] ^ xor_of(fixed(columns)[at + 1..])
    if column.size == 1 { wanted ^= column[0] }
  }

  prove wanted == target ^ xor_of(fixed(columns))
  meetings = meet(columns, stored, probed, wanted)
  prove every other: List<u64> {
    if is_match(columns, target, other) {
      meetings.size > 1 or meetings.has(meeting_of(columns, stored, probed, other))
    }
  } by {
    a_match_meets(columns, stored, probed, target, other)
  }

  (partner, number) = meetings.first() else return :no_match
  if meetings.size > 1 {
    prove if has_no_repeats(columns) { has_two_matches(columns, target) } by {
      two_meetings_differ(columns, stored, probed, target, meetings[0], meetings[1])
    }

    return :several
  }

  stored.pick(columns, partner, edit picks)
  probed.pick(columns, number, edit picks)
  prove picked(picks, stored.members) == digits(columns, stored.members, partner)
  proof xor_splits(columns, stored.members, probed.members, picks)
  prove every other: List<u64> {
    if is_match(columns, target, other) { other == picks }
  } by {
    has_a_number(columns, stored.members, other)
    has_a_number(columns, probed.members, other)
    sides_decide(columns, stored.members, probed.members, picks, other)
  }

  :found(picks)
}

// Whether `find` would search these columns.
pub fn is_within_limit(columns: [List<u64>], limit: Int) -> Bool {
  (stored, probed) = split(columns, max_stored)
  not is_too_many(tries_for(stored, probed), limit)
}

fn tries_for(stored: Side, probed: Side) -> Int {
  if stored.count == 1 { probed.count } else { stored.count.saturating_add(probed.count) }
}

fn is_too_many(tries: Int, limit: Int) -> Bool { tries > limit or tries == too_many_to_count }

// The numbers of a stored combination and a probed one.
type Meeting = (Int, Int)

// Returns the combinations that have the wanted XOR between them. It stops once it has two.
fn meet(columns: [List<u64>], stored: Side, probed: Side, wanted: u64) -> List<Meeting> {
  claim every meeting in result { is_meeting(columns, stored, probed, wanted, meeting) }
  claim if result.size > 1 { result[0] != result[1] }
  claim result.size > 1 or every first in 0..stored.count {
    every second in 0..probed.count {
      if is_meeting(columns, stored, probed, wanted, (first, second)) {
        result.has((first, second))
      }
    }
  }

  var numbers_by_xor = Map<u64, Int>(), repeats_by_xor = Map<u64, Int>()
  for number in 0..stored.count {
    invariant every xor, earlier in numbers_by_xor {
      0 <= earlier < number and xor == stored.xor_at(columns, earlier)
    }

    invariant every xor, earlier in repeats_by_xor {
      0 <= earlier < number
        and xor == stored.xor_at(columns, earlier)
        and numbers_by_xor.get(xor) is some(first)
        and first != earlier
    }

    invariant every earlier in 0..number {
      numbers_by_xor.get(stored.xor_at(columns, earlier)) == earlier
        or repeats_by_xor.has(stored.xor_at(columns, earlier))
    }

    xor = stored.xor(columns, number)
    if numbers_by_xor.has(xor) {
      repeats_by_xor[xor] = number
    } else {
      numbers_by_xor[xor] = number
    }
  }

  var meetings = List<Meeting>()
  for number in 0..probed.count {
    invariant meetings.size <= 1 and every meeting in meetings {
      is_meeting(columns, stored, probed, wanted, meeting) and meeting.1 < number
    }

    invariant every first in 0..stored.count {
      every second in 0..number {
        if is_meeting(columns, stored, probed, wanted, (first, second)) {
          meetings.has((first, second))
        }
      }
    }

    needed = wanted ^ probed.xor(columns, number)
    partner = numbers_by_xor.get(needed) else continue
    meetings.push((partner, number))
    if repeats_by_xor.get(needed) is some(repeat) { meetings.push((repeat, number)) }
    if meetings.size > 1 { break }
  }

  meetings
}

// Some of the columns. Their `count` combinations are numbered with a digit for each column.
type Side { members: List<Size> = [], count: Int = 1 }

// Shares out the columns that offer a choice about evenly. The first side is the one to store.
fn split(columns: [List<u64>], room: Int) -> (Side, Side) {
  claim is_split(columns, result.0.members + result.1.members)
  claim is_counted(columns, result.0) and is_counted(columns, result.1)

  var choices = List.filled_by(columns.size, column => Size(column))
  choices.retain(column => columns[column].size > 1)
  choices.sort_by(column => -columns[column].size)
  prove is_split(columns, choices)

  var stored = Side {}, probed = Side {}
  for at, column in choices {
    invariant is_permutation(stored.members + probed.members, choices[..at])

    size = columns[column].size
    has_room = stored.count.saturating_mul(size) <= room
    edit side = if has_room and stored.count < probed.count { stored } else { probed }
    proof one_more_member(columns, side.members, column)
    side.members.push(column)
    side.count = side.count.saturating_mul(size)
  }

  (stored, probed)
}

// Sets the picks of this side's columns to those of its combination with this number.
fn Side.pick(self, columns: [List<u64>], number: Int, edit picks: List<u64>) {
  proved require number >= 0 and are_distinct(@members) and picks.size == columns.size
  proved require every column in @members { column < columns.size and columns[column].size > 0 }
  claim picks.size == columns.size
  claim picked(picks, @members) == digits(columns, @members, number)
  claim every column, pick in picks {
    if @members.has(column) { columns[column].has(pick) } else { pick == (old picks)[column] }
  }

  var rest = number
  for at, column in @members {
    invariant picked(picks, @members[..at]) + digits(columns, @members[at..], rest)
      == digits(columns, @members, number)
    invariant every each, pick in picks {
      if @members[..at].has(each) { columns[each].has(pick) } else { pick == (old picks)[each] }
    }

    values = columns[column]
    picks[column] = values[rest % values.size]
    rest /= values.size
  }
}

fn Side.xor(self, columns: [List<u64>], number: Int) -> u64 {
  proved require number >= 0
  claim result == @xor_at(columns, number)

  var total: u64 = 0, rest = number
  for at, column in @members {
    invariant rest >= 0
    invariant total ^ xor_of(digits(columns, @members[at..], rest)) == @xor_at(columns, number)

    values = columns[column]
    spec done = total
    total ^= values[rest % values.size]
    prove done ^ xor_of(digits(columns, @members[at..], rest))
        == total ^ xor_of(digits(columns, @members[at + 1..], rest / values.size)) by {
      first_digit(columns, @members[at..], rest)
    }

    rest /= values.size
  }

  total
}
