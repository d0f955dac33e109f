// Picks one number from each of several columns, so that their XOR is a given target.
//
// It meets in the middle: it stores the XORs for some of the columns, and looks up what each
// combination of the others still needs. So a million by a million takes two million tries.

// This bounds memory. Once it's reached, the other side takes on the rest of the work.
const max_stored = 1 << 22

// `over_limit` holds the tries that the search would take, or the largest Int if they're more.
pub type Outcome = found(List<u64>) | no_match | over_limit(Int)

// Whether any columns with this many combinations would take more tries than an Int can count.
pub fn is_beyond_counting(combinations: F64) -> Bool {
  combinations > F64(max_stored) * F64(Int.max_value())
}

// A search that couldn't finish within `limit` tries isn't begun, so `no_match` is always certain.
// Only tests pass `room`, the most XORs to store.
pub fn find(columns: [List<u64>], target: u64, limit: Int, room: Int = max_stored) -> Outcome {
  claim if result is :over_limit(needed) { needed > limit or needed == Int.max_value() }

  if columns.any(column => column.is_empty()) { return :no_match }

  (stored, probed) = split(columns, room)
  tries = if stored.count == 1 { probed.count } else { stored.count.saturating_add(probed.count) }
  if tries > limit or tries == Int.max_value() { return :over_limit(tries) }

  var picks = columns.map(column => column[0]), wanted = target
  for column in columns {
    if column.size == 1 { wanted ^= column[0] }
  }

  var numbers_by_xor = Map<u64, Int>()
  for number in 0..stored.count { numbers_by_xor[stored.xor(columns, number)] = number }
  for number in 0..probed.count {
    partner = numbers_by_xor.get(wanted ^ probed.xor(columns, number)) else continue
    stored.each_pick(columns, partner, (column, value) => picks[column] = value)
    probed.each_pick(columns, number, (column, value) => picks[column] = value)
    return :found(picks)
  }

  :no_match
}

// Some of the columns. Their `count` combinations are numbered with a digit for each column.
type Side { members: List<Size> = [], count: Int = 1 }

// Shares out the columns that offer a choice about evenly. The first side is the one to store.
fn split(columns: [List<u64>], room: Int) -> (Side, Side) {
  var choices = List.filled_by(columns.size, column => Size(column))
  choices.retain(column => columns[column].size > 1)
  choices.sort_by(column => -columns[column].size)

  var stored = Side {}, probed = Side {}
  for column in choices {
    size = columns[column].size
    has_room = stored.count.saturating_mul(size) <= room
    edit side = if has_room and stored.count < probed.count { stored } else { probed }
    side.members.push(column)
    side.count = side.count.saturating_mul(size)
  }

  (stored, probed)
}

fn Side.each_pick(self, columns: [List<u64>], number: Int, visit: fn(Size, u64)) {
  var rest = number
  for column in @members {
    values = columns[column]
    visit(column, values[rest % values.size])
    rest /= values.size
  }
}

fn Side.xor(self, columns: [List<u64>], number: Int) -> u64 {
  var total: u64 = 0
  @each_pick(columns, number, (_, value) => total ^= value)
  total
}
