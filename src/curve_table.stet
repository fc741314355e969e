// The table that gives each curve's figures. Those that the deed doesn't give are in parentheses,
// so that nobody quotes them as the deed's.
import markup
import ./bearing { Bearing }
import ./columns { Columns, cell_gap, font_size }
import ./curve { Curve }
import ./deed { Call, Unit }
import ./label
import ./sheet { Spot }
import ./svg
import ./traverse { Leg }

type Cells = [Text; 6]

const headings: Cells = ["Tag", "Turn", "Radius", "Arc", "Chord bearing", "Chord length"]

// The viewer chooses the font, so this is an estimate that errs on the large side.
const ems_per_byte = 0.56

// `indents` are where the cells start, from the start of their row.
pub type CurveTable { top: F64, rows: List<Cells>, indents: [F64; 6], grid: Columns }

pub fn CurveTable.new(calls: [Call], legs: [Leg], unit: Unit, top: F64) -> CurveTable {
  var rows = List<Cells>()
  for i, call in calls {
    if call is :curve(given) { rows.push(cells_of(i + 1, given, legs[i].bearing, unit)) }
  }

  var indents = [0.0; 6], width = 0.0
  for i, heading in headings {
    longest = max(heading.size, rows.map(row => row[i].size).max() else 0)
    indents[i] = width
    width += F64(longest) * ems_per_byte * font_size + cell_gap
  }

  CurveTable {
    top,
    rows,
    indents,
    grid: Columns.new(top, rows.size, width - cell_gap, headed: true),
  }
}

// `chord_way` is the bearing that the walk found for the chord.
fn cells_of(number: Int, given: Curve, chord_way: Bearing, unit: Unit) -> Cells {
  (arc, chord) = (Call.curve(given).length(), given.chord_length())
  [
    label.tag_text(number, :curve(given)),
    given.turn.name,
    unit.length_text(given.radius),
    if given.arc is none { "({unit.length_text_like(arc, chord)})" } else { unit.length_text(arc) },
    if given.chord is some(course) {
      bearing.text(course.bearing)
    } else {
      "({bearing.text(chord_way)})"
    },
    if given.chord is none {
      "({unit.length_text_like(chord, arc)})"
    } else {
      unit.length_text(chord)
    },
  ]
}

// With no curves there's no table.
pub fn CurveTable.height(self) -> F64 {
  if @rows.is_empty() { 0.0 } else { @grid.height() }
}

pub fn CurveTable.draw(self) -> Html {
  if @rows.is_empty() { return "" }
  var marks = columns.heading(@top, "Curve table")
  for start in @grid.heads() { marks.add(@draw_row("curve-head", "bold", start, headings)) }
  for i, row in @rows {
    marks.add(@draw_row("curve-row", "normal", @grid.start_of(i), row))
  }

  marks
}

fn CurveTable.draw_row(self, class: Str, weight: Str, start: Spot, cells: Cells) -> Html {
  [tag, turn, radius, arc, way, chord] = List.filled_by(
    6,
    i => columns.cell(start.x + @indents[i], cells[i]),
  ) else panic("there are six cells")
  "<text class='{class}' x='{svg.number(start.x)}' y='{svg.number(start.y)}' font-size='{font_size}' font-weight='{weight}'>{tag} {turn} {radius} {arc} {way} {chord}</text>\n"
}
