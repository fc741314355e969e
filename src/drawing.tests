// Draws a plat, and reads its marks back from the SVG's text.
import vectors { vec2 }
import ./deed { Deed }
import ./label { Form, Style }
import ./plat
import ./report { Report }
import ./sheet { Spot }
import ./traverse

pub fn drawn(description: Deed) -> Text {
  walked = traverse.walk(description)
  plat.draw(description, walked, Report.of(description, walked).findings())
}

// Each element is on a line of its own.
pub fn elements(page: Str, class: Str) -> List<Text> {
  page.lines().filter(line => line.contains(" class='{class}'")).map(line => "{line}")
}

pub fn between(source: Str, before: Str, after: Str) -> Text {
  (source.cut_text(before).1 else panic("no {before}")).cut_text(after).0
}

pub fn float(source: Str) -> F64 { source.to_float() else panic("not a number") }

pub fn x_of(element: Str) -> F64 { float(between(element, " x='", "'")) }
pub fn y_of(element: Str) -> F64 { float(between(element, " y='", "'")) }
pub fn font_size_of(element: Str) -> F64 { float(between(element, "font-size='", "'")) }
pub fn height_of(page: Str) -> F64 { float(between(page, `height="`, `"`)) }

pub fn spot(pair: Str) -> Spot {
  (x, y) = pair.cut(',')
  vec2(float(x), float(y else ""))
}

pub fn spots(page: Str, class: Str) -> List<Spot> {
  [element] = elements(page, class) else panic("expected one {class}")
  points_of(element)
}

pub fn label_center(element: Str) -> Spot { spot(between(element, "translate(", ")")) }
pub fn label_degrees(element: Str) -> F64 { float(between(element, "rotate(", ")")) }

pub fn points_of(element: Str) -> List<Spot> {
  between(element, "points='", "'").words().map(pair => spot(pair))
}

pub fn circle_center(element: Str) -> Spot {
  vec2(float(between(element, " cx='", "'")), float(between(element, " cy='", "'")))
}

// Splits the boundary at the corners' dots, into the spots of each call.
pub fn call_spots(page: Str) -> List<List<Spot>> {
  boundary = spots(page, "boundary")
  var sides = List<List<Spot>>(), start = 0
  for dot in elements(page, "corner").map(circle => circle_center(circle)) {
    if dot.x > sheet.map_side { continue }  // This one is in the enlarged gap.
    end = start + 1 + (boundary[start + 1..].find(dot) else panic("a dot is on it"))
    sides.push(copy boundary[start..end + 1])
    start = end
  }

  expect start == boundary.size - 1
  sides
}

// Returns the spot halfway along a run of them.
pub fn middle_of(run: [Spot]) -> Spot {
  lengths = List.filled_by(run.size - 1, i => (run[i + 1] - run[i]).length())
  var left = lengths.sum() / 2.0
  for i, length in lengths {
    if left < length { return run[i].mix(run[i + 1], left / length) }
    left -= length
  }

  run[0]
}

// Returns the words of all the texts of one class, joined as they'd be read.
pub fn words_of(page: Str, class: Str) -> Text {
  rows = elements(page, class).map(element => between(element, ">", "<"))
  unescaped(rows.join(" "))
}

// Returns a label's tag, or its bearing and its distance.
pub fn label_words(element: Str) -> List<Text> {
  spans = element.split_text("<tspan").list()[1..].map(span => unescaped(between(span, ">", "<")))
  spans.flat_map(span => span.split_text("\u{2002}").map(words => "{words}"))
}

pub fn unescaped(words: Str) -> Text {
  quoted = words.replace("&#39;", "'").replace("&quot;", `"`)
  quoted.replace("&lt;", "<").replace("&gt;", ">").replace("&amp;", "&")
}

// These are Helvetica's and Arial's widths, in thousandths of an em.
table glyph_width(glyph: Char) -> Int {
  'W'                             => 944
  'm'                             => 833
  'N' or 'C'                      => 722
  'S' or 'E'                      => 667
  '°'                             => 400
  '"'                             => 355
  ' ' or ',' or '.' or 'f' or 't' => 278
  '\''                            => 191
  else                            => 556
}

pub fn ems(words: Str) -> F64 {
  F64(words.char_list().sum(glyph => glyph_width(glyph))) / 1000.0
}

pub data Cell { start: Spot, font_size: F64, words: Text }

// Returns the x at which a cell's words end.
pub fn Cell.end(self, widened: F64 = 1.0) -> F64 { @start.x + ems(@words) * @font_size * widened }

// Returns the cells of each row of a table.
pub fn table_rows(page: Str, class: Str = "table-row") -> List<List<Cell>> {
  elements(page, class).map(row => {
    (y, font_size) = (y_of(row), font_size_of(row))
    row.split_text("<tspan").list()[1..].map(span => Cell {
      start: vec2(x_of(span), y),
      font_size,
      words: unescaped(between(span, ">", "<")),
    })
  })
}

fn form_of(element: Str) -> Form {
  if element.contains(">L") or element.contains(">C") {
    :tag
  } else if element.count("<tspan") == 2 {
    :stacked
  } else {
    :one_row
  }
}

// A label as it's written, with the spots of its call's line or arc, and the leader that's written
// just before it. `along` is the way that it reads, and `half` is half of its width and height.
pub data Written {
  run: List<Spot>,
  leader: List<Spot>?,
  center: Spot,
  along: Spot,
  half: Spot,
  font_size: F64,
  is_tag: Bool,
}

pub fn across(way: Spot) -> Spot { vec2(-way.y, way.x) }

// Returns how far a label reaches from its center in one direction.
pub fn reach(label: Written, way: Spot) -> F64 {
  label.along.dot(way).abs() * label.half.x + label.along.cross(way).abs() * label.half.y
}

// Two convex shapes are apart if their shadows are, along a side of one or the other. The layout
// looks at points a pixel apart, so up to a pixel doesn't count.
pub fn overlap(a: Written, b: Written) -> Bool {
  [a.along, across(a.along), b.along, across(b.along)].all(way => {
    (a.center - b.center).dot(way).abs() < reach(a, way) + reach(b, way) - 1.0
  })
}

fn leader_in(row: Str) -> List<Spot>? {
  if row.contains(" class='leader'") { points_of(row) } else { none }
}

// The letters P.O.B. are level, with their middle above the baseline. They have no line of their
// own.
pub fn written_beginning_letters(page: Str) -> Written {
  [element] = elements(page, "beginning-tag") else panic("expected one P.O.B.")
  rows = page.lines()
  at = rows.find_where(row => row == element) else panic("it's on the page")
  Written {
    run: [],
    leader: leader_in(rows[at - 1]),
    center: vec2(x_of(element), y_of(element) - 4.5),
    along: vec2(1.0, 0.0),
    half: vec2(22.0, 7.0),
    font_size: 12.0,
    is_tag: false,
  }
}

pub fn written_labels(description: Deed) -> List<Written> {
  page = drawn(description)
  (rows, runs) = (page.lines(), call_spots(page))
  var labels = List<Written>()
  for at, row in rows {
    if not row.contains(" class='label'") { continue }
    i = labels.size
    radians = label_degrees(row).to_radians()
    font_size = font_size_of(row)
    style = Style { font_size, form: form_of(row) }
    labels.push(Written {
      run: runs[i],
      leader: leader_in(rows[at - 1]),
      center: label_center(row),
      along: vec2(radians.cos(), radians.sin()),
      half: style.extent(i + 1, description.calls[i], description.unit) / 2.0,
      font_size,
      is_tag: style.form is :tag,
    })
  }

  expect labels.size == description.calls.size
  led = (labels + [written_beginning_letters(page)]).count(each => each.leader is not none)
  expect elements(page, "leader").size == led
  labels
}
