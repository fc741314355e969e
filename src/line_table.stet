// The table that gives the bearing and distance of each straight call that has a tag on the map.
import markup
import vectors { vec2 }
import ./bearing
import ./deed { Course, Unit }
import ./label { Label }
import ./sheet { Spot }
import ./svg

const font_size = 12.0
const row_height = 17.0
const heading_height = 34.0

// The space at each side of the sheet, between two columns, and between the cells of a row.
const margin = 34.0
const column_gap = 30.0
const cell_gap = 12.0

// Where a row's three cells start, along its baseline.
data Row { tag: Label, start: Spot, bearing_x: F64, distance_x: F64 }

pub type LineTable { top: F64, rows: List<Row>, pub readonly height: F64 }

// Whether the rows are the straight calls that have tags, once each and in order.
pub spec fn LineTable.lists(self, labels: [Label]) -> Bool {
  tags = labels.filter(each => each.position.style.form is :tag and each.call is :line(_))
  @rows.size == tags.size and every i, row in @rows {
    row.tag.number == tags[i].number and row.tag.call == tags[i].call
  }
}

// With no tags there's no table, and its height is 0.
pub fn LineTable.new(labels: [Label], unit: Unit, top: F64) -> LineTable {
  claim result.lists(labels)

  tags = labels.filter(each => each.is_tag() and each.call is :line(_))
  tag_ems = tags.map(tag => label.tag_ems(tag.number, tag.call)).max()
    else return LineTable { top, rows: [], height: 0.0 }
  distance_ems =
    tags.map(tag => label.distance_ems(course_of(tag), unit)).max() else panic("there's a tag")

  bearing_indent = tag_ems * font_size + cell_gap
  distance_indent = bearing_indent + label.bearing_ems * font_size + cell_gap
  pitch = distance_indent + distance_ems * font_size + column_gap
  columns = ((sheet.width - 2.0 * margin + column_gap) / pitch).floor().to_int()
    else panic("a column has a width")

  rows = List.filled_by(tags.size, i => {
    (across, down) = place_of(i, tags.size, columns)
    start = vec2(margin + F64(across) * pitch, top + heading_height + F64(down + 1) * row_height)
    Row {
      tag: tags[i],
      start,
      bearing_x: start.x + bearing_indent,
      distance_x: start.x + distance_indent,
    }
  })

  LineTable {
    top,
    rows,
    height: heading_height + F64(tags.size.ceil_div(columns) + 1) * row_height,
  }
}

// Returns a row's column, and its place in that. Rows run down and then across. If they don't share
// out evenly, the first columns have one more each.
fn place_of(row: Int, rows: Int, columns: Int) -> (Int, Int) {
  (short, long) = (rows / columns, rows / columns + 1)
  in_long_columns = rows % columns * long
  if row < in_long_columns { return (row / long, row % long) }
  (rows % columns + (row - in_long_columns) / short, (row - in_long_columns) % short)
}

pub fn LineTable.draw(self, unit: Unit) -> Html {
  claim if @rows.is_empty() {
    result.text().is_empty()
  } else {
    result.text().bytes
      == heading(@top).text().bytes + @rows.flat_map(row => row.draw(unit).text().bytes)
  }

  if @rows.is_empty() { return "" }
  var marks = heading(@top)
  for row in @rows { marks.add(row.draw(unit)) }
  marks
}

// The table's fonts aren't in the style sheet, so that a plat with no table has no trace of one.
fn heading(top: F64) -> Html {
  "<text class='table-heading' x='{margin}' y='{svg.number(top + 28.0)}' font-size='15' font-weight='bold'>Line table</text>\n"
}

fn Row.draw(self, unit: Unit) -> Html {
  claim svg.has(result, svg.escaped(label.tag_text(@tag.number, @tag.call)))
  claim svg.has(result, svg.escaped(bearing.text(course_of(@tag).bearing)))
  claim svg.has(result, svg.escaped(unit.length_text(course_of(@tag).distance)))

  tag = cell(@start.x, label.tag_text(@tag.number, @tag.call))
  direction = cell(@bearing_x, bearing.text(course_of(@tag).bearing))
  distance = cell(@distance_x, unit.length_text(course_of(@tag).distance))
  "<text class='table-row' x='{svg.number(@start.x)}' y='{svg.number(@start.y)}' font-size='{font_size}'>{tag} {direction} {distance}</text>\n"
}

fn course_of(tag: Label) -> Course { tag.call.course() else panic("only lines are listed") }

fn cell(x: F64, words: Str) -> Html { "<tspan x='{svg.number(x)}'>{words}</tspan>" }
