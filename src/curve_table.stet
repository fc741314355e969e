// The table that gives each curve's figures. Those that the deed doesn't give are in parentheses,
// so that nobody quotes them as the deed's.
import ./bearing { Bearing }
import ./curve { Curve }
import ./deed { Call, Unit }
import ./label
import ./listing { Cell, Listing, Row }
import ./traverse { Leg }

// The viewer chooses the font, so this is an estimate that errs on the large side.
const ems_per_byte = 0.56

const head: Row<6> = Row {
  style: :curve_head,
  cells: [
    cell("Tag"),
    cell("Turn"),
    cell("Radius"),
    cell("Arc"),
    cell("Chord bearing"),
    cell("Chord length"),
  ],
}

// Whether the rows are the curves, once each and in order.
pub spec fn are_rows_of(rows: [Row<6>], calls: [Call], unit: Unit) -> Bool {
  rows.size == count_curves(calls) and every i, call in calls {
    at = count_curves(calls[..i])
    if call is :curve(given) { at < rows.size and quotes(rows[at], i + 1, given, unit) }
  }
}

spec fn count_curves(calls: [Call]) -> Int { calls.count(call => call is :curve(_)) }

// Whether a row has each figure that the deed gives as it is, and every other in parentheses.
spec fn quotes(row: Row<6>, number: Int, given: Curve, unit: Unit) -> Bool {
  opaque
  row.cells[0].words == "C{number}"
    and row.cells[1].words == (if given.turn is :left { "left" } else { "right" })
    and row.cells[2].words == unit.length_text(given.radius)
    and match given.arc {
      some(arc) => row.cells[3].words == unit.length_text(arc)
      none => is_in_parentheses(row.cells[3].words)
    }
    and match given.chord {
      some(chord) => row.cells[4].words == bearing.text(chord.bearing)
        and row.cells[5].words == unit.length_text(chord.distance)
      none => is_in_parentheses(row.cells[4].words) and is_in_parentheses(row.cells[5].words)
    }
}

spec fn is_in_parentheses(words: Str) -> Bool { words.starts_with("(") and words.ends_with(")") }

pub fn new(calls: [Call], legs: [Leg], unit: Unit, top: F64) -> Listing<6> {
  claim are_rows_of(result.rows, calls, unit)

  var rows = List<Row<6>>()
  for i, call in calls {
    if call is :curve(given) { rows.push(row_of(i + 1, given, legs[i].bearing, unit)) }
  }

  listing.new("Curve table", head, rows, top)
}

// `chord_way` is the bearing that the walk found for the chord.
fn row_of(number: Int, given: Curve, chord_way: Bearing, unit: Unit) -> Row<6> {
  claim quotes(result, number, given, unit)

  (arc, chord) = (Call.curve(given).length(), given.chord_length())
  cells = [
    cell(label.tag_text(number, :curve(given))),
    cell(given.turn.name),
    cell(unit.length_text(given.radius)),
    if given.arc is none {
      worked_out(unit.length_text_like(arc, chord))
    } else {
      cell(unit.length_text(arc))
    },
    if given.chord is some(course) {
      cell(bearing.text(course.bearing))
    } else {
      worked_out(bearing.text(chord_way))
    },
    if given.chord is none {
      worked_out(unit.length_text_like(chord, arc))
    } else {
      cell(unit.length_text(chord))
    },
  ]
  Row { style: :curve, cells }
}

fn cell(words: Str) -> Cell { Cell { words, ems: F64(words.size) * ems_per_byte } }
fn worked_out(words: Str) -> Cell { cell("({words})") }
