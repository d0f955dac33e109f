// Works out which loose files the user's hints point each file at. It goes by names alone, so a
// hint can't add a loose file.
import ./hint_file { Hint }
import ./loose { Places }

// `left_out` has the numbers of the lines that lead to no loose file, in order.
pub type Hints { pub readonly left_out: List<Int> = [] }

pub fn Hints.empty() -> Hints { Hints {} }

pub fn Hints.new(lines: [Hint], places: Places) -> Hints {
  var hints = Hints.empty()
  loose_names = Set.of(places.names)
  for line in lines {
    if not loose_names.has(line.loose) and places.prefix_of(line.loose) is none {
      hints.left_out.push(line.line_number)
    }
  }

  hints
}
