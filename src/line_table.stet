// The table that gives the bearing and distance of each straight call that has a tag on the map.
import markup
import ./bearing
import ./columns { Columns, cell, cell_gap, font_size }
import ./deed { Course, Unit }
import ./label { Label }
import ./sheet { Spot }
import ./svg

// Where a row's three cells start, along its baseline.
data Row { tag: Label, start: Spot, bearing_x: F64, distance_x: F64 }

pub type LineTable { top: F64, rows: List<Row>, pub readonly height: F64 }

// Whether the rows are the straight calls that have tags, once each and in order.
pub spec fn LineTable.lists(self, labels: [Label]) -> Bool {
  tags = labels.filter(each => each.position.style.form is :tag and each.call is :line(_))
  @rows.size == tags.size and every i, row in @rows {
    row.tag.number == tags[i].number and row.tag.call == tags[i].call
  }
}

// With no tags there's no table, and its height is 0.
pub fn LineTable.new(labels: [Label], unit: Unit, top: F64) -> LineTable {
  claim result.lists(labels)

  tags = labels.filter(each => each.is_tag() and each.call is :line(_))
  tag_ems = tags.map(tag => label.tag_ems(tag.number, tag.call)).max()
    else return LineTable { top, rows: [], height: 0.0 }
  distance_ems =
    tags.map(tag => label.distance_ems(course_of(tag), unit)).max() else panic("there's a tag")

  bearing_indent = tag_ems * font_size + cell_gap
  distance_indent = bearing_indent + label.bearing_ems * font_size + cell_gap
  grid = Columns.new(top, tags.size, distance_indent + distance_ems * font_size)
  rows = List.filled_by(tags.size, i => {
    start = grid.start_of(i)
    Row {
      tag: tags[i],
      start,
      bearing_x: start.x + bearing_indent,
      distance_x: start.x + distance_indent,
    }
  })

  LineTable { top, rows, height: grid.height() }
}

pub fn LineTable.draw(self, unit: Unit) -> Html {
  claim if @rows.is_empty() {
    result.text().is_empty()
  } else {
    result.text().bytes
      == columns.heading(@top, "Line table").text().bytes
        + @rows.flat_map(row => row.draw(unit).text().bytes)
  }

  if @rows.is_empty() { return "" }
  var marks = columns.heading(@top, "Line table")
  for row in @rows { marks.add(row.draw(unit)) }
  marks
}

fn Row.draw(self, unit: Unit) -> Html {
  claim svg.has(result, svg.escaped(label.tag_text(@tag.number, @tag.call)))
  claim svg.has(result, svg.escaped(bearing.text(course_of(@tag).bearing)))
  claim svg.has(result, svg.escaped(unit.length_text(course_of(@tag).distance)))

  tag = cell(@start.x, label.tag_text(@tag.number, @tag.call))
  direction = cell(@bearing_x, bearing.text(course_of(@tag).bearing))
  distance = cell(@distance_x, unit.length_text(course_of(@tag).distance))
  "<text class='table-row' x='{svg.number(@start.x)}' y='{svg.number(@start.y)}' font-size='{font_size}'>{tag} {direction} {distance}</text>\n"
}

fn course_of(tag: Label) -> Course { tag.call.course() else panic("only lines are listed") }
