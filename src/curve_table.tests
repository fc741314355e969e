// These tests read the table back from the finished SVG.
import ./deed { Deed }
import ./drawing { drawn, elements, float, table_rows, y_of }
import ./model
import ./parcels

fn rows_of(page: Str) -> List<Text> {
  table_rows(page, "curve-row").map(row => row.map(cell => cell.words).join("|"))
}

test "a row has the deed's figures as they were given, and the rest in parentheses" {
  page = drawn(deed.read("""
    N 0-00-00 E 100
    curve right, radius 25, arc 39.27
    curve right, radius 120, chord S 80-30-00 E 71.125
    N 90-00-00 E 75
    curve left, radius 1050.000001, arc 294.8, chord N 90-00-00 W 60
    """))
  expect rows_of(page) == [
    `C2|right|25.00 ft|39.27 ft|(N 45°00'00" E)|(35.36 ft)`,
    `C3|right|120.00 ft|(72.210 ft)|S 80°30'00" E|71.125 ft`,
    `C5|left|1,050.000001 ft|294.80 ft|N 90°00'00" W|60.00 ft`,
  ]
  expect drawing.words_of(page, "table-heading") == "Curve table"
}

fn length_in(cell: drawing.Cell) -> F64 {
  float(cell.words.trim_chars(ascii_set("() ft")).replace(",", ""))
}

test "each curve has a row, in order, whose worked-out figures are the model's" (seed: Int) {
  calls = parcels.winding(seed)
  (rows, steps) = (table_rows(drawn(Deed { calls }), "curve-row"), model.survey(calls).steps)
  var listed = 0
  for i, call in calls {
    :curve(given) = call else continue
    [tag, turn, radius, arc, way, chord] = rows[listed] else panic("expected six cells")
    listed += 1
    expect tag.words == "C{i + 1}" and turn.words == "{given.turn}"
    expect radius.words == Unit.feet.length_text(given.radius)
    if given.arc is some(length) {
      expect arc.words == Unit.feet.length_text(length)
    } else {
      expect arc.words.starts_with("(") and arc.words.ends_with(")")
      expect (length_in(arc) - model.survey([call]).perimeter).abs() < 0.00501
    }

    if given.chord is some(course) {
      expect way.words == bearing.text(course.bearing)
      expect chord.words == Unit.feet.length_text(course.distance)
    } else {
      expect [way, chord].all(cell => cell.words.starts_with("(") and cell.words.ends_with(")"))
      expect (length_in(chord) - steps[i].length()).abs() < 0.00501
      expect bearing.read(way.words[1..way.words.size - 1]) is some(found)
        and (traverse.heading(found) - steps[i].normalize_or_zero()).length() < 2.43e-6
    }
  }

  expect rows.size == listed
}

// The headings' bold letters are up to a tenth wider, and every row is given that much room.
const bold = 1.1

test "rows run down and then across under their headings, apart and on the sheet" {
  call = each(
    "curve left, radius 9, chord N 1 0 0 W 9\n",
    "curve left, radius 900, arc 1\n",
    "curve right, radius 8999999999999.999999, arc 80000000000.000001\n",
  )
  count = each(1, 2, 3, 4, 101)
  page = drawn(deed.read("N 0 0 0 E 1\n{call.repeat(count)}"))
  (heads, rows) = (table_rows(page, "curve-head"), table_rows(page, "curve-row"))
  in_columns = rows.chunks_by(row => row[0].start.x)
  expect rows.size == count and heads.size == in_columns.size
  expect heads.size == if call.size < 50 { min(count, 2) } else { 1 }

  headings: [Text; 6] = ["Tag", "Turn", "Radius", "Arc", "Chord bearing", "Chord length"]
  var right = 14.0
  for i, column in in_columns {
    expect heads[i].map(cell => cell.words) == headings[..] and heads[i][0].start.x > right + 12.0
    var above = y_of(elements(page, "table-heading")[0])
    for row in [heads[i]][..] + column {
      expect row[0].font_size >= 11.0 and row[0].start.y >= above + 1.2 * row[0].font_size
      expect row.map(cell => cell.start.x) == heads[i].map(cell => cell.start.x)
      for j in 1..6 { expect row[j - 1].end(widened: bold) + 4.0 < row[j].start.x }
      (above, right) = (row[0].start.y, max(right, row[5].end(widened: bold)))
    }

    expect above < drawing.height_of(page) - 26.0
  }

  expect right < 1126.0
}

test "the curve table is below the panel and the line table, which lists no curve" {
  title = "title: {"Lot 4 ".repeat(each(1, 300))}\n"
  page = drawn(deed.read("{title}{parcels.farm}curve left, radius 90, arc 50"))
  expect drawing.words_of(page, "table-heading") == "Line table Curve table"
  expect table_rows(page).all(row => row[0].words.starts_with("L")) and rows_of(page).size == 1

  heading = y_of(elements(page, "table-heading")[1])
  for class in ["title", "finding", "warning", "table-row"] {
    expect elements(page, class).all(row => y_of(row) < heading - 30.0)
  }
}
