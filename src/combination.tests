import random

type Few = Int where 0 <= it <= 15
type Column = List<Few> where it.size <= 4
type Columns = List<Column> where it.size <= 6

fn random_columns(count: Size, size: Size) -> List<List<u64>> {
  var rng = random.new(1)
  List.filled_by(count, _ => List.filled_by(size, _ => rng.next()))
}

fn plain_xor(values: [u64]) -> u64 {
  var total: u64 = 0
  for value in values { total ^= value }
  total
}

test "it finds a match just when there is exactly one" (numbers: Columns, target: Few) {
  columns = numbers.map(column => column.map(number => u64(number)))
  var reachable: List<u64> = [0]
  for column in columns {
    reachable = reachable.flat_map(sum => column.map(value => sum ^ value))
  }

  outcome = find(columns, u64(target), 5000, room: each(1, 4, max_stored))
  matches = reachable.count(sum => sum == u64(target))
  if outcome is :found(picks) {
    expect matches == 1
    expect picks.size == columns.size and plain_xor(picks) == u64(target)
    for column, pick in picks { expect columns[column].has(pick) }
  } else {
    expect matches != 1 and outcome == if matches == 0 { Outcome.no_match } else { :several }
  }
}

test "a hundred million combinations take twenty thousand tries" {
  columns = random_columns(4, 100)
  picks = columns.map(column => column[99])
  expect find(columns, plain_xor(picks), 20_000) == :found(picks)
  expect find(columns, plain_xor(picks), 19_999) == :over_limit(20_000)
}

test "when no more can be stored, every combination is still found, in the tries that are named" {
  columns = random_columns(5, 3) + [[7]]
  picks = columns.map(column => column[each(0..column.size)])
  (room, tries) = each((2, 243), (3, 3 + 81), (8, 3 + 81), (9, 9 + 27))
  expect find(columns, plain_xor(picks), tries, room) == :found(picks)
  expect find(columns, plain_xor(picks), tries - 1, room) == :over_limit(tries)
  expect find(columns, ~plain_xor(picks), tries, room) == :no_match
}

test "columns with no choice take one try between them" {
  expect find([[1], [2], [4]], 7, 1) == :found([1, 2, 4])
}

test "a search too large to count is over any limit" {
  limit = each(1 << 62, Int.max_value())
  expect find(random_columns(200, 3), 0, limit) == :over_limit(Int.max_value())
}
