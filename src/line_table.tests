import ./drawing { elements, table_rows, y_of }
import ./label { Form, Position, Style }
import ./sheet

fn labels_of(calls: [(Course, Form)]) -> List<Label> {
  List.filled_by(calls.size, i => Label {
    number: i + 1,
    call: :line(calls[i].0),
    angle: 0,
    position: Position {
      center: sheet.map_center,
      style: Style { font_size: 8.0, form: calls[i].1 },
    },
  })
}

fn tags_of(count: Int, call: Course) -> List<Label> {
  labels_of(List.filled(count, (call, Form.tag)))
}

test "each tag has a row, in order, and no other label does" (
  calls: List<(Course, Form)>,
  unit: Unit,
) {
  marks = new(labels_of(calls), unit, 0.0).draw()
  var expected = List<Text>()
  for i, (call, form) in calls {
    if form is :tag {
      expected.push("L{i + 1}|{bearing.text(call.bearing)}|{unit.length_text(call.distance)}")
    }
  }

  expect table_rows(marks.text()).map(row => row.map(each => each.words).join("|")) == expected
  expect drawing.words_of(marks.text(), "table-heading")
    == if expected.is_empty() { "" } else { "Line table" }
}

test "with no tags, the table takes no room" {
  listed = new(labels_of([(Course { bearing: 0, distance: 1 }, :stacked)]), :feet, 850.0)
  expect listed.height() == 0.0 and listed.draw().text() == ""
}

test "rows run down and then across, in every column that fits" {
  marks = new(tags_of(12, Course { bearing: 0, distance: 70 }), :feet, 0.0).draw()
  columns = table_rows(marks.text()).chunks_by(row => row[0].start.x)
  expect columns.map(column => column.map(row => row[0].words).join(" "))
    == ["L1 L2 L3", "L4 L5 L6", "L7 L8", "L9 L10", "L11 L12"]
}

fn expect_laid_out(labels: [Label], unit: Unit) {
  listed = new(labels, unit, 900.0)
  marks = listed.draw()
  rows = table_rows(marks.text())
  if rows.is_empty() { return }
  heading = y_of(elements(marks.text(), "table-heading")[0])
  expect heading >= 915.0

  // Each row is under the one before it, or else heads a column to the right of all the others.
  var right = 14.0
  for i, row in rows {
    (start, size) = (row[0].start, row[0].font_size)
    expect size >= 11.0 and heading + 1.2 * size <= start.y <= 900.0 + listed.height() - size
    expect row[0].end() + 4.0 < row[1].start.x and row[1].end() + 4.0 < row[2].start.x
    if i > 0 and start.x == rows[i - 1][0].start.x {
      expect start.y >= rows[i - 1][0].start.y + 1.2 * size
    } else {
      expect start.x > right + size and start.y == rows[0][0].start.y
    }

    right = max(right, row[2].end())
  }

  expect right < 1126.0

  // If any row is under another, there was no room for one more column.
  starts = rows.chunks_by(row => row[0].start.x).map(column => column[0][0].start.x)
  if starts.size < rows.size {
    expect starts[starts.size - 1] + 2.0 * (starts[1] - starts[0]) > 1126.0
  }
}

test "rows keep apart and on the sheet, whatever they say" (
  calls: List<(Course, Form)>,
  unit: Unit,
) {
  expect_laid_out(labels_of(calls), unit)
}

test "so do the widest rows and the narrowest, however many there are" {
  call = Course { bearing: 1_000_000, distance: each(1, 8_999_999_999_999.999999) }
  expect_laid_out(tags_of(each(1, 2, 3, 4, 5, 6, 7, 99, 100, 1001), call), each(Unit.all))
}
