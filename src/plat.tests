// These tests read the finished SVG, since that's what the examiner sees.
import ./bearing { Bearing }
import ./deed { Basis, Call, Distance }

type Side = Distance where it <= 1_000_000

const square = "N 20 0 0 E 50\nS 70 0 0 E 50\nS 20 0 0 W 50\nN 70 0 0 W 50"

fn drawn(description: Deed) -> Text {
  walked = traverse.walk(description)
  draw(description, walked, report.findings(description, walked))
}

// Each element is on a line of its own.
fn elements(page: Str, class: Str) -> List<Text> {
  page.lines().filter(line => line.contains(" class='{class}'")).map(line => "{line}")
}

fn between(source: Str, before: Str, after: Str) -> Text {
  (source.cut_text(before).1 else panic("no {before}")).cut_text(after).0
}

fn float(source: Str) -> F64 { source.to_float() else panic("not a number") }

fn spot(pair: Str) -> Spot {
  (x, y) = pair.cut(',')
  vec2(float(x), float(y else ""))
}

fn spots(page: Str, class: Str) -> List<Spot> {
  [element] = elements(page, class) else panic("expected one {class}")
  between(element, "points='", "'").words().map(pair => spot(pair))
}

fn deed_of(first: (Bearing, Side), rest: [(Bearing, Side)], north: Bearing) -> Deed {
  calls = ([first][..] + rest).map(((way, distance)) => Call { bearing: way, distance })
  Deed { calls, basis: Basis { north } }
}

test "a parcel that closes has no gap" {
  page = drawn(deed.read(square))
  expect spots(page, "boundary").size == 5
  expect elements(page, "gap").is_empty() and elements(page, "gap-ring").is_empty()
  expect elements(page, "warning").is_empty()
}

test "the smallest gap is drawn and printed" {
  page = drawn(deed.read("{square}{each(".000001", "\nN 0 0 0 E 2\nS 0 0 1 E 1\nS 0 0 1 W 1")}"))
  expect elements(page, "gap").size == 1 and elements(page, "gap-ring").size == 1
  expect not elements(page, "warning").is_empty()
}

test "a gap joins the two ends of the boundary" (
  first: (Bearing, Side),
  rest: List<(Bearing, Side)>,
  north: Bearing,
) {
  description = deed_of(first, rest, north)
  if traverse.walk(description).misclosure is :zero { return }
  page = drawn(description)
  boundary = spots(page, "boundary")
  expect boundary.size == rest.size + 2
  expect spots(page, "gap") == [boundary[rest.size + 1], boundary[0]]
}

test "a title can't add markup" {
  page = drawn(deed.read("title: <script>&\u{1}\n{square}"))
  expect page.contains("<title>&lt;script&gt;&amp;\u{fffd}</title>")
    and not page.contains("<script")
}

test "a long title doesn't push the findings off the sheet" {
  page = drawn(deed.read("title: {"Lot 4 ".repeat(300)}\n{square}"))
  height = float(between(page, `height="`, `"`))
  expect elements(page, "finding").all(line => float(between(line, " y='", "'")) < height - border)
}

fn way(from: Spot, to: Spot) -> Spot { (to - from).normalize() else panic("they're the same spot") }

test "the north arrow and a call due north both point along the basis" (north: Bearing) {
  page = drawn(deed_of((0, 10), [], north))
  radians = (F64(north) / 3600.0).to_radians()
  expected = vec2(radians.sin(), -radians.cos())
  for class in ["north-arrow", "boundary"] {
    ends = spots(page, class)
    expect (way(ends[0], ends[1]) - expected).length() < 0.001
  }

  true_north = spots(page, "true-north")
  expect way(true_north[0], true_north[1]) == vec2(0.0, -1.0)
}

test "without a basis the arrow points up, and true north isn't shown" {
  page = drawn(deed.read(square))
  arrow = spots(page, "north-arrow")
  expect way(arrow[0], arrow[1]) == vec2(0.0, -1.0)
  expect elements(page, "true-north").is_empty()
}

test "the scale bar measures a call" (call: (Bearing, Side)) {
  page = drawn(deed_of(call, [], 0))
  (bar, line) = (spots(page, "scale-bar"), spots(page, "boundary"))
  stated = float(between(elements(page, "scale")[0], ">", " ft").replace(",", ""))
  measured = stated * (line[1] - line[0]).length() / (bar[2] - bar[1]).length()
  expect (measured / deed.to_float(call.1) - 1.0).abs() < 0.001
}

fn label_center(element: Str) -> Spot { spot(between(element, "translate(", ")")) }
fn label_degrees(element: Str) -> F64 { float(between(element, "rotate(", ")")) }

fn expect_one_label_for_each_call(description: Deed) {
  page = drawn(description)
  boundary = spots(page, "boundary")
  written = elements(page, "label")
  expect written.size == description.calls.size
  for i, call in description.calls {
    words = written[i].replace("&#39;", "'").replace("&quot;", `"`)
    expect words.contains(">{bearing.text(call.bearing)}")
    expect words.contains("{description.unit.length_text(call.distance)}<")

    degrees = label_degrees(written[i])
    expect -90.0 < degrees <= 90.0
    along = vec2(degrees.to_radians().cos(), degrees.to_radians().sin())
    expect along.cross(boundary[i + 1] - boundary[i]).abs() < 0.02
  }
}

test "each call has one upright label along its line" (
  first: (Bearing, Side),
  rest: List<(Bearing, Side)>,
  north: Bearing,
) {
  expect_one_label_for_each_call(deed_of(first, rest, north))
}

test "a label stays upright where the basis turns its line to vertical" {
  north = each(12_600 - 1, 12_600, 12_600 + 1)
  expect_one_label_for_each_call(
    deed.read("basis: {bearing.text(north)}\nN 3 30 0 W 9\nS 3 30 0 E 8")
  )
}

test "labels go outside a parcel, whichever way it's walked" {
  page = drawn(deed.read(each(square, square.lines().reversed().join("\n"))))
  boundary = spots(page, "boundary")
  for i, element in elements(page, "label") {
    middle = boundary[i].mix(boundary[i + 1], 0.5)
    expect (label_center(element) - middle).length() < 20.0
    expect way(middle, label_center(element)).dot(way(vec2(425.0, 425.0), middle)) > 0.99
  }
}

test "the point of beginning is named, and an arrowhead shows the way from it" (
  call: (Bearing, Side),
) {
  page = drawn(deed_of(call, [], 0))
  (line, head) = (spots(page, "boundary"), spots(page, "direction"))
  expect way(head[0].mix(head[2], 0.5), head[1]).dot(way(line[0], line[1])) > 0.99

  [tag] = elements(page, "beginning-tag") else panic("expected one tag")
  at = vec2(float(between(tag, " x='", "'")), float(between(tag, " y='", "'")))
  expect (at - line[0]).length() < 45.0
}

test "a short gap is enlarged, turned as it is on the map" (north: Bearing) {
  // The last call overshoots, so the gap leads straight back along it.
  page = drawn(deed.read("basis: {bearing.text(north)}\n{square}.01"))
  boundary = spots(page, "boundary")
  (first, last) = (spots(page, "detail-first"), spots(page, "detail-last"))
  expect spots(page, "detail-gap") == [last[1], first[0]]
  expect (first[0] - last[1]).length() > 50.0
  expect way(last[1], first[0]).dot(way(boundary[4], boundary[3])) > 0.9999
  expect way(first[0], first[1]).dot(way(boundary[0], boundary[1])) > 0.9999
  expect way(last[0], last[1]).dot(way(boundary[3], boundary[4])) > 0.9999
}

test "a gap that's plain on the map isn't enlarged" {
  expect elements(drawn(deed.read("{square}\nN 0 0 0 E 20")), "detail-gap").is_empty()
}
