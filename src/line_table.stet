// The table that gives the bearing and distance of each straight call that has a tag on the map.
import ./bearing
import ./deed { Course, Unit }
import ./label { Label }
import ./listing { Cell, Listing, Row }

// Whether the rows are the straight calls that have tags, once each and in order.
pub spec fn are_rows_of(rows: [Row<3>], labels: [Label], unit: Unit) -> Bool {
  rows.size == count_tagged_lines(labels) and every i, each in labels {
    at = count_tagged_lines(labels[..i])
    if each.position.style.form is :tag and each.call is :line(course) {
      at < rows.size and quotes(rows[at], each.number, course, unit)
    }
  }
}

spec fn count_tagged_lines(labels: [Label]) -> Int {
  labels.count(each => each.position.style.form is :tag and each.call is :line(_))
}

spec fn quotes(row: Row<3>, number: Int, course: Course, unit: Unit) -> Bool {
  opaque
  row.cells[0].words == label.tag_text(number, :line(course))
    and row.cells[1].words == bearing.text(course.bearing)
    and row.cells[2].words == unit.length_text(course.distance)
}

pub fn new(labels: [Label], unit: Unit, top: F64) -> Listing<3> {
  claim are_rows_of(result.rows, labels, unit)
  claim result.title == "Line table" and result.head is none

  var rows = List<Row<3>>()
  for each in labels {
    if each.is_tag() and each.call is :line(course) { rows.push(row_of(each.number, course, unit)) }
  }

  listing.new("Line table", none, rows, top)
}

fn row_of(number: Int, course: Course, unit: Unit) -> Row<3> {
  claim quotes(result, number, course, unit)

  cells = [
    Cell {
      words: label.tag_text(number, :line(course)),
      ems: label.tag_ems(number, :line(course)),
    },
    Cell { words: bearing.text(course.bearing), ems: label.bearing_ems },
    Cell { words: unit.length_text(course.distance), ems: label.distance_ems(course, unit) },
  ]
  Row { style: :line, cells }
}
