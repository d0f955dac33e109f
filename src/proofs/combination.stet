part of combination

spec fn column_at(columns: [List<u64>], column: Int) -> [u64] {
  if 0 <= column < columns.size and columns[column].size > 0 { columns[column] } else { [0] }
}

// The members' values in the combination that has this number.
spec fn digits(columns: [List<u64>], members: [Size], number: Int) -> [u64] {
  claim result.size == members.size

  if members.is_empty() { return [] }
  values = column_at(columns, members[0])
  [values[number.floor_mod(values.size)]]
    + digits(columns, members[1..], number.floor_div(values.size))
}

spec fn Side.xor_at(self, columns: [List<u64>], number: Int) -> u64 {
  xor_of(digits(columns, @members, number))
}

spec fn is_meeting(
  columns: [List<u64>],
  stored: Side,
  probed: Side,
  wanted: u64,
  numbers: (Int, Int),
) -> Bool {
  0 <= numbers.0 < stored.count
    and 0 <= numbers.1 < probed.count
    and stored.xor_at(columns, numbers.0) == wanted ^ probed.xor_at(columns, numbers.1)
}

spec fn combinations(columns: [List<u64>], members: [Size]) -> Int {
  claim result >= 1

  if members.is_empty() { return 1 }
  column_at(columns, members[0]).size * combinations(columns, members[1..])
}

spec fn is_counted(columns: [List<u64>], side: Side) -> Bool {
  side.count == min(combinations(columns, side.members), too_many_to_count)
}

spec fn picked(picks: [u64], members: [Size]) -> [u64] {
  members.map(column => picks.get(column) else 0)
}

// The value of each column that offers no choice, and 0 for the others.
spec fn fixed(columns: [List<u64>]) -> [u64] {
  columns.map(column => if column.size == 1 { column[0] } else { 0 })
}

spec fn are_distinct(members: [Size]) -> Bool {
  every column in members { members.count_of(column) == 1 }
}

// Whether the members are the columns that offer a choice, once each.
spec fn is_split(columns: [List<u64>], members: [Size]) -> Bool {
  every column: Size {
    members.count_of(column)
      == if column < columns.size and columns[column].size > 1 { 1 } else { 0 }
  }
}

spec fn meeting_of(columns: [List<u64>], stored: Side, probed: Side, picks: [u64]) -> (Int, Int) {
  (number_of(columns, stored.members, picks), number_of(columns, probed.members, picks))
}

// Any match is among the combinations that the two sides try.
proof fn a_match_meets(
  columns: [List<u64>],
  stored: Side,
  probed: Side,
  target: u64,
  picks: [u64],
) {
  require is_split(columns, stored.members + probed.members) and is_match(columns, target, picks)
  require stored.count == combinations(columns, stored.members)
  require probed.count == combinations(columns, probed.members)
  claim is_meeting(
    columns,
    stored,
    probed,
    target ^ xor_of(fixed(columns)),
    meeting_of(columns, stored, probed, picks),
  )

  xor_splits(columns, stored.members, probed.members, picks)
  has_a_number(columns, stored.members, picks)
  has_a_number(columns, probed.members, picks)
}

// Two combinations that agree on both sides are the same.
proof fn sides_decide(columns: [List<u64>], stored: [Size], probed: [Size], a: [u64], b: [u64]) {
  require is_split(columns, stored + probed)
  require a.size == columns.size and every column, pick in a { columns[column].has(pick) }
  require b.size == columns.size and every column, pick in b { columns[column].has(pick) }
  require picked(a, stored) == picked(b, stored) and picked(a, probed) == picked(b, probed)
  claim a == b
}

// The combination of all the columns that has these numbers on the two sides.
spec fn picks_at(columns: [List<u64>], stored: Side, probed: Side, numbers: (Int, Int)) -> [u64] {
  members = stored.members + probed.members
  values = digits(columns, stored.members, numbers.0) + digits(columns, probed.members, numbers.1)
  range_list(0, columns.size)
    .map(column => if members.find_where(each => each == column) is some(at) {
      values[at]
    } else {
      column_at(columns, column)[0]
    })
}

proof fn a_meeting_matches(
  columns: [List<u64>],
  stored: Side,
  probed: Side,
  target: u64,
  numbers: (Int, Int),
) {
  spec picks = picks_at(columns, stored, probed, numbers)

  require is_split(columns, stored.members + probed.members)
  require every column in columns { column.size > 0 }
  require is_meeting(columns, stored, probed, target ^ xor_of(fixed(columns)), numbers)

  claim is_match(columns, target, picks)
  claim picked(picks, stored.members) == digits(columns, stored.members, numbers.0)
  claim picked(picks, probed.members) == digits(columns, probed.members, numbers.1)

  members = stored.members + probed.members
  values = digits(columns, stored.members, numbers.0) + digits(columns, probed.members, numbers.1)
  digits_are_in_columns(columns, stored.members, numbers.0)
  digits_are_in_columns(columns, probed.members, numbers.1)
  prove every at, column in members { column < columns.size and columns[column].has(values[at]) }
  prove every at, column in members { picks[column] == values[at] }
  prove picked(picks, stored.members) == digits(columns, stored.members, numbers.0)
  prove picked(picks, probed.members) == digits(columns, probed.members, numbers.1)
  xor_splits(columns, stored.members, probed.members, picks)
}

proof fn digits_are_in_columns(columns: [List<u64>], members: [Size], number: Int) {
  claim every at, column in members {
    column_at(columns, column).has(digits(columns, members, number)[at])
  }

  if not members.is_empty() {
    size = column_at(columns, members[0]).size
    digits_are_in_columns(columns, members[1..], number.floor_div(size))
  }
}

// No combination has two numbers.
proof fn numbers_differ(columns: [List<u64>], members: [Size], a: Int, b: Int) {
  require has_no_repeats(columns)
  require 0 <= a < combinations(columns, members) and 0 <= b < combinations(columns, members)
  claim if digits(columns, members, a) == digits(columns, members, b) { a == b }

  if not members.is_empty() {
    values = column_at(columns, members[0])
    size = values.size
    numbers_differ(columns, members[1..], a.floor_div(size), b.floor_div(size))
    (i, j) = (a.floor_mod(size), b.floor_mod(size))
    if i != j and values[i] == values[j] { count_of_repeated(values, min(i, j), max(i, j)) }
  }
}

proof fn two_meetings_differ(
  columns: [List<u64>],
  stored: Side,
  probed: Side,
  target: u64,
  a: (Int, Int),
  b: (Int, Int),
) {
  spec wanted = target ^ xor_of(fixed(columns))

  require is_split(columns, stored.members + probed.members) and has_no_repeats(columns)
  require every column in columns { column.size > 0 }
  require is_counted(columns, stored) and is_counted(columns, probed)
  require is_meeting(columns, stored, probed, wanted, a)
  require is_meeting(columns, stored, probed, wanted, b) and a != b

  claim has_two_matches(columns, target)

  a_meeting_matches(columns, stored, probed, target, a)
  a_meeting_matches(columns, stored, probed, target, b)
  numbers_differ(columns, stored.members, a.0, b.0)
  numbers_differ(columns, probed.members, a.1, b.1)
}

proof fn one_more_member(columns: [List<u64>], members: [Size], column: Size) {
  claim combinations(columns, members + [column])
    == combinations(columns, members) * column_at(columns, column).size

  if not members.is_empty() { one_more_member(columns, members[1..], column) }
}

spec fn number_of(columns: [List<u64>], members: [Size], picks: [u64]) -> Int {
  if members.is_empty() { return 0 }
  values = column_at(columns, members[0])
  (values.find(picks.get(members[0]) else 0) else 0)
    + values.size * number_of(columns, members[1..], picks)
}

// No combination is left out of the numbering.
proof fn has_a_number(columns: [List<u64>], members: [Size], picks: [u64]) {
  require picks.size == columns.size
  require every column in members { column < columns.size and columns[column].has(picks[column]) }
  claim 0 <= number_of(columns, members, picks) < combinations(columns, members)
  claim digits(columns, members, number_of(columns, members, picks)) == picked(picks, members)

  if not members.is_empty() { has_a_number(columns, members[1..], picks) }
}

// The XOR of a combination is that of the columns with no choice, and of each side.
proof fn xor_splits(columns: [List<u64>], stored: [Size], probed: [Size], picks: [u64]) {
  require is_split(columns, stored + probed)
  require picks.size == columns.size and every column, pick in picks { columns[column].has(pick) }
  claim xor_of(picks)
    == xor_of(fixed(columns)) ^ xor_of(picked(picks, stored)) ^ xor_of(picked(picks, probed))

  xor_apart(picks, stored + probed)
  prove zeroed(picks, stored + probed) == fixed(columns)
  prove picked(picks, stored + probed) == picked(picks, stored) + picked(picks, probed)
  xor_joins(picked(picks, stored), picked(picks, probed))
}

spec fn zeroed(picks: [u64], members: [Size]) -> [u64] {
  claim result.size == picks.size
  claim every column, pick in picks {
    result[column] == if members.any(member => member == column) { 0 } else { pick }
  }

  if members.is_empty() { return picks }
  rest = zeroed(picks, members[1..])
  if members[0] < picks.size { rest.with_item_at(members[0], 0) } else { rest }
}

proof fn xor_apart(picks: [u64], members: [Size]) {
  require are_distinct(members) and every column in members { column < picks.size }
  claim xor_of(picks) == xor_of(zeroed(picks, members)) ^ xor_of(picked(picks, members))

  if not members.is_empty() {
    xor_apart(picks, members[1..])
    xor_without(zeroed(picks, members[1..]), members[0])
    prove zeroed(picks, members[1..])[members[0]] == picks[members[0]]
    prove zeroed(picks, members) == zeroed(picks, members[1..]).with_item_at(members[0], 0)
    prove xor_of(picked(picks, members)) == picks[members[0]] ^ xor_of(picked(picks, members[1..]))
  }
}

proof fn xor_without(values: [u64], at: Int) {
  require 0 <= at < values.size
  claim xor_of(values.with_item_at(at, 0)) == xor_of(values) ^ values[at]

  if at > 0 { xor_without(values[1..], at - 1) }
}

proof fn xor_joins(first: [u64], second: [u64]) {
  claim xor_of(first + second) == xor_of(first) ^ xor_of(second)

  if not first.is_empty() {
    xor_joins(first[1..], second)

    // These two keep the proof quick.
    prove xor_of(first + second) == first[0] ^ xor_of(first[1..] + second)
    prove xor_of(first) == first[0] ^ xor_of(first[1..])
  }
}

proof fn first_digit(columns: [List<u64>], members: [Size], number: Int) {
  require members.size > 0 and number >= 0

  spec values = column_at(columns, members[0])
  claim xor_of(digits(columns, members, number))
    == values[number % values.size] ^ xor_of(digits(columns, members[1..], number / values.size))
}
