// The table that gives each curve's figures. Those that the deed doesn't give are in parentheses,
// so that nobody quotes them as the deed's.
import markup
import ./bearing { Bearing }
import ./columns { Columns, cell_gap, font_size }
import ./curve { Curve }
import ./deed { Call, Unit }
import ./label
import ./sheet { Spot }
import ./svg
import ./traverse { Leg }

type Cells = [Text; 6]

const headings: Cells = ["Tag", "Turn", "Radius", "Arc", "Chord bearing", "Chord length"]

// The viewer chooses the font, so this is an estimate that errs on the large side.
const ems_per_byte = 0.56

// `indents` are where the cells start, from the start of their row.
pub type CurveTable { top: F64, rows: List<Cells>, indents: [F64; 6], grid: Columns }

// Whether the rows are the curves, once each and in order.
pub spec fn CurveTable.lists(self, calls: [Call], unit: Unit) -> Bool {
  are_rows_of(@rows, calls, unit)
}

spec fn are_rows_of(rows: [Cells], calls: [Call], unit: Unit) -> Bool {
  rows.size == count_curves(calls) and every i, call in calls {
    at = count_curves(calls[..i])
    if call is :curve(given) { at < rows.size and quotes(rows[at], i + 1, given, unit) }
  }
}

spec fn count_curves(calls: [Call]) -> Int { calls.count(call => call is :curve(_)) }

// Whether a row has each figure that the deed gives as it is, and every other in parentheses.
spec fn quotes(row: Cells, number: Int, given: Curve, unit: Unit) -> Bool {
  opaque
  row[0] == "C{number}"
    and row[1] == (if given.turn is :left { "left" } else { "right" })
    and row[2] == unit.length_text(given.radius)
    and match given.arc {
      some(arc) => row[3] == unit.length_text(arc)
      none => is_in_parentheses(row[3])
    }
    and match given.chord {
      some(chord) =>
        row[4] == bearing.text(chord.bearing) and row[5] == unit.length_text(chord.distance)
      none => is_in_parentheses(row[4]) and is_in_parentheses(row[5])
    }
}

spec fn is_in_parentheses(words: Str) -> Bool { words.starts_with("(") and words.ends_with(")") }

pub fn CurveTable.new(calls: [Call], legs: [Leg], unit: Unit, top: F64) -> CurveTable {
  claim result.lists(calls, unit)

  var rows = List<Cells>()
  for i, call in calls {
    invariant are_rows_of(rows, calls[..i], unit)

    if call is :curve(given) { rows.push(cells_of(i + 1, given, legs[i].bearing, unit)) }
  }

  var indents = [0.0; 6], width = 0.0
  for i, heading in headings {
    longest = max(heading.size, rows.map(row => row[i].size).max() else 0)
    indents[i] = width
    width += F64(longest) * ems_per_byte * font_size + cell_gap
  }

  CurveTable {
    top,
    rows,
    indents,
    grid: Columns.new(top, rows.size, width - cell_gap, headed: true),
  }
}

// `chord_way` is the bearing that the walk found for the chord.
fn cells_of(number: Int, given: Curve, chord_way: Bearing, unit: Unit) -> Cells {
  claim quotes(result, number, given, unit)

  (arc, chord) = (Call.curve(given).length(), given.chord_length())
  [
    label.tag_text(number, :curve(given)),
    given.turn.name,
    unit.length_text(given.radius),
    if given.arc is none { "({unit.length_text_like(arc, chord)})" } else { unit.length_text(arc) },
    if given.chord is some(course) {
      bearing.text(course.bearing)
    } else {
      "({bearing.text(chord_way)})"
    },
    if given.chord is none {
      "({unit.length_text_like(chord, arc)})"
    } else {
      unit.length_text(chord)
    },
  ]
}

// With no curves there's no table.
pub fn CurveTable.height(self) -> F64 {
  if @rows.is_empty() { 0.0 } else { @grid.height() }
}

pub fn CurveTable.draw(self) -> Html {
  claim if @rows.is_empty() { result.text().is_empty() }
  claim every i, row in @rows { svg.has(result, @draw_row(:body, @grid.start_of(i), row)) }

  if @rows.is_empty() { return "" }
  var marks = columns.heading(@top, "Curve table")
  for start in @grid.heads() { marks.add(@draw_row(:head, start, headings)) }
  for i, row in @rows {
    invariant every j in 0..i {
      svg.has(marks, @draw_row(:body, @grid.start_of(j), @rows[j]))
    }

    marks.add(@draw_row(:body, @grid.start_of(i), row))
  }

  marks
}

table RowKind | class: Str   | font_weight: Str {
  head        | "curve-head" | "bold"
  body        | "curve-row"  | "normal"
}

fn CurveTable.draw_row(self, kind: RowKind, start: Spot, cells: Cells) -> Html {
  claim every words in cells { svg.has(result, svg.escaped(words)) }

  spans = List.filled_by(cells.size, i => columns.cell(start.x + @indents[i], cells[i]))
  "<text class='{kind.class}' x='{svg.number(start.x)}' y='{svg.number(start.y)}' font-size='{font_size}' font-weight='{kind.font_weight}'>{spans[0]} {spans[1]} {spans[2]} {spans[3]} {spans[4]} {spans[5]}</text>\n"
}
