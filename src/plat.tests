// These tests read the finished SVG, since that's what the examiner sees.
import ./bearing { Bearing }
import ./deed { Basis, Call }
import ./drawing { between, drawn, elements, float, label_center, label_degrees, spots, x_of, y_of }
import ./model
import ./parcels { SideLength, Steps }
import ./sheet { Spot }

const tilted_lot = "N 20 0 0 E 50\nS 70 0 0 E 50\nS 20 0 0 W 50\nN 70 0 0 W 50"

fn deed_of(first: (Bearing, SideLength), rest: [(Bearing, SideLength)], north: Bearing) -> Deed {
  calls = ([first][..] + rest).map(((way, distance)) => parcels.line(way, distance))
  Deed { calls, basis: Basis { north } }
}

test "a parcel that closes has no gap" {
  page = drawn(deed.read(tilted_lot))
  expect spots(page, "boundary").size == 5
  expect elements(page, "gap").is_empty() and elements(page, "gap-ring").is_empty()
  expect elements(page, "warning").is_empty()
}

test "the smallest gap is drawn and printed" {
  page =
    drawn(deed.read("{tilted_lot}{each(".000001", "\nN 0 0 0 E 2\nS 0 0 1 E 1\nS 0 0 1 W 1")}"))
  expect elements(page, "gap").size == 1 and elements(page, "gap-ring").size == 1
  expect not elements(page, "warning").is_empty()
}

test "a gap joins the two ends of the boundary" (
  first: (Bearing, SideLength),
  rest: List<(Bearing, SideLength)>,
  north: Bearing,
) {
  description = deed_of(first, rest, north)
  if model.survey(description.calls).closes() { return }
  page = drawn(description)
  boundary = spots(page, "boundary")
  expect boundary.size == rest.size + 2
  expect spots(page, "gap") == [boundary[rest.size + 1], boundary[0]]
}

fn expect_gap_is_shown(description: Deed) {
  page = drawn(description)
  boundary = spots(page, "boundary")
  end = boundary[description.calls.size]
  expect spots(page, "gap") == [end, boundary[0]]
  expect elements(page, "gap-ring").map(ring => drawing.circle_center(ring)) == [end]
  expect elements(page, "corner").any(corner => drawing.circle_center(corner) == end)

  // The plat says in red just what the report says.
  reported = report.report_of(description).misclosure
  expect reported.heading == "Misclosure" and not reported.text().contains("none")
  expect drawing.words_of(page, "warning").starts_with(reported.clauses.join(" "))
}

test "an irregular parcel's gap is drawn and printed" (seed: Int, north: Bearing) {
  calls = parcels.irregular(seed)
  expect not model.survey(calls).closes()
  expect_gap_is_shown(Deed { calls, basis: Basis { north } })
}

test "one second or one millionth shows as a gap" (
  start: Bearing,
  a: SideLength,
  b: SideLength,
  at: u8,
) {
  var calls = List.filled_by(4, i => {
    parcels.line(bearing.turned(start, i * 324_000), if i % 2 == 0 { a } else { b })
  })

  expect elements(drawn(Deed { calls }), "gap-ring").is_empty()

  var slip = parcels.course_of(calls[at % 4])
  if each(true, false) {
    slip.bearing = bearing.turned(slip.bearing, 1)
  } else {
    slip.distance += 0.000001
  }

  calls[at % 4] = :line(slip)
  expect_gap_is_shown(Deed { calls })
}

test "the style sheet makes a gap's marks red" {
  page = drawn(deed.read("{tilted_lot}.01"))
  (class, paint) = each(("gap", "stroke"), ("gap-ring", "stroke"), ("warning", "fill"))
  rules =
    page.lines().filter(line => line.starts_with(".{class} ") or line.starts_with(".{class},"))
  expect rules.size == 1 and rules[0].contains("{paint}: #c4261d")
}

test "a title can't add markup" {
  page = drawn(deed.read("title: <script>&\u{1}\n{tilted_lot}"))
  expect page.contains("<title>&lt;script&gt;&amp;\u{fffd}</title>")
    and not page.contains("<script")
}

test "a long title doesn't push the findings off the sheet" {
  page = drawn(deed.read("title: {"Lot 4 ".repeat(300)}\n{tilted_lot}"))
  height = drawing.height_of(page)
  expect elements(page, "finding").all(line => y_of(line) < height - border)
}

test "a title with a long number isn't cut off at the sheet's edge" {
  // A digit is half an em wide, so this is 304 pixels, and the sheet ends after 270.
  number = "20190001234567890012345678900001"
  page = drawn(deed.read("title: Instrument {number}\n{tilted_lot}"))
  expect not elements(page, "title").any(row => row.contains(number))
  expect drawing.words_of(page, "title").replace(" ", "") == "Instrument{number}"
}

fn way(from: Spot, to: Spot) -> Spot { (to - from).normalize() else panic("they're the same spot") }

test "the north arrow and a call due north both point along the basis" (north: Bearing) {
  page = drawn(deed_of((0, 10), [], north))
  radians = (F64(north) / 3600.0).to_radians()
  expected = vec2(radians.sin(), -radians.cos())
  for class in ["north-arrow", "boundary"] {
    ends = spots(page, class)
    expect (way(ends[0], ends[1]) - expected).length() < 0.001
  }

  true_north = spots(page, "true-north")
  expect way(true_north[0], true_north[1]) == vec2(0.0, -1.0)
}

test "without a basis the arrow points up, and true north isn't shown" {
  page = drawn(deed.read(tilted_lot))
  arrow = spots(page, "north-arrow")
  expect way(arrow[0], arrow[1]) == vec2(0.0, -1.0)
  expect elements(page, "true-north").is_empty()
}

test "the scale bar measures a call" (call: (Bearing, SideLength)) {
  page = drawn(deed_of(call, [], 0))
  (bar, line) = (spots(page, "scale-bar"), spots(page, "boundary"))
  stated = float(between(elements(page, "scale")[0], ">", " ft").replace(",", ""))
  measured = stated * (line[1] - line[0]).length() / (bar[2] - bar[1]).length()
  expect (measured / deed.to_float(call.1) - 1.0).abs() < 0.001
}

// Measures the plat as an examiner would, with only its scale bar and its north arrow.
fn expect_drawn_to_scale(calls: [Call], north: Bearing) {
  page = drawn(Deed { calls, basis: Basis { north } })
  (bar, boundary) = (spots(page, "scale-bar"), spots(page, "boundary"))
  stated = float(drawing.words_of(page, "scale").trim_suffix(" ft").replace(",", ""))
  pixels_per_foot = (bar[2] - bar[1]).length() / stated

  radians = (F64(north) / 3600.0).to_radians()
  (up, right) = (vec2(radians.sin(), -radians.cos()), vec2(radians.cos(), radians.sin()))
  arrow = spots(page, "north-arrow")
  expect (way(arrow[0], arrow[1]) - up).length() < 0.001

  // Points are written to 0.01 pixels, and the bar is at least 94 pixels long.
  expected = model.survey(calls)
  expect boundary.size == calls.size + 1
  for i, step in expected.steps {
    line = (right * step.x + up * step.y) * pixels_per_foot
    expect (boundary[i + 1] - boundary[i] - line).length() < 0.015 + line.length() * 6e-5
  }

  // The shaded figure is the boundary's, and has the model's area.
  expect spots(page, "parcel") == boundary
  var doubled = 0.0, around = 0.0
  for i, corner in boundary {
    next = boundary[(i + 1) % boundary.size]
    doubled += corner.cross(next)
    around += (next - corner).length()
  }

  area = expected.area * pixels_per_foot * pixels_per_foot
  expect (doubled.abs() / 2.0 - area).abs() < 0.01 * around + area * 1.2e-4
}

test "an irregular parcel is drawn to the scale bar and the arrow" (seed: Int, north: Bearing) {
  expect_drawn_to_scale(parcels.irregular(seed), north)
}

test "any calls are drawn to the scale bar and the arrow" (steps: Steps, north: Bearing) {
  expect_drawn_to_scale(parcels.calls_of(steps), north)
}

test "every arrowhead points the way that its own call runs" (seed: Int, north: Bearing) {
  page = drawn(Deed { calls: parcels.irregular(seed), basis: Basis { north } })
  boundary = spots(page, "boundary")
  heads = elements(page, "direction").map(head => drawing.points_of(head))
  for i in 1..boundary.size {
    (from, to) = (boundary[i - 1], boundary[i])
    if (to - from).length() < 51.0 { continue }
    expect heads.any(head => (head[1] - from.mix(to, 0.5) - way(from, to) * 5.0).length() < 0.03)
  }
}

fn expect_one_label_for_each_call(description: Deed) {
  page = drawn(description)
  boundary = spots(page, "boundary")
  written = elements(page, "label")
  expect written.size == description.calls.size
  var listed = List<List<Text>>()
  for i, call in description.calls {
    // A tag stands for its row in the table, which then has the words in place of the map.
    words = [
      bearing.text(parcels.course_of(call).bearing),
      description.unit.length_text(parcels.course_of(call).distance),
    ]
    if drawing.label_words(written[i]) == ["L{i + 1}"] {
      listed.push(["L{i + 1}", words[0], words[1]])
    } else {
      expect drawing.label_words(written[i]) == words
      expect drawing.font_size_of(written[i]) >= 8.0
    }

    degrees = label_degrees(written[i])
    expect -90.0 < degrees <= 90.0
    along = vec2(degrees.to_radians().cos(), degrees.to_radians().sin())
    expect along.cross(boundary[i + 1] - boundary[i]).abs() < 0.02
  }

  expect drawing.table_rows(page).map(row => row.map(cell => cell.words)) == listed
  expect page.count("Line table") == if listed.is_empty() { 0 } else { 1 }
}

test "each call has one upright label along its line" (
  first: (Bearing, SideLength),
  rest: List<(Bearing, SideLength)>,
  north: Bearing,
) {
  expect_one_label_for_each_call(deed_of(first, rest, north))
}

test "so does each call along a creek, and each tag has its row" (
  seed: Int,
  bends: u8,
  north: Bearing,
) {
  calls = parcels.creek(seed, 1 + Int(bends))
  expect_one_label_for_each_call(Deed { calls, unit: :rods, basis: Basis { north } })
}

test "the farm and the branch list their creeks" {
  expect_one_label_for_each_call(deed.read(each(parcels.farm, parcels.branch)))
}

test "a plat whose full labels all fit has no table, and its sheet doesn't grow" {
  page =
    drawn(deed.read(each(tilted_lot, "N 0 0 0 E 30\nN 90 0 0 E 40", "{tilted_lot}\nN 0 0 0 E 1")))
  expect not page.contains("table") and not page.contains(">L")
  expect between(page, `viewBox="`, `"`) == "0 0 1140 850" and elements(page, "frame").size == 1
}

test "the line table is below the map and the panel, and the sheet grows to hold it" {
  title = "Lot 4 ".repeat(each(1, 300))
  page = drawn(Deed { title, calls: parcels.creek(1, each(45, 600)) })
  height = drawing.height_of(page)
  heading = y_of(elements(page, "table-heading")[0])
  expect heading - 15.0 > 836.0
  for class in ["title", "finding", "warning", "caption"] {
    expect elements(page, class).all(row => y_of(row) < heading - 30.0)
  }

  expect drawing.table_rows(page).all(row => heading < row[0].start.y < height - border - 12.0)
  expect page.contains(`<rect class="paper" width="1140" height="` + "{height}")

  // The line between the map and the panel stops above the table.
  expect elements(page, "frame")
    .all(line => drawing.points_of(line).all(at => at.y < heading - 15.0))
}

test "a label stays upright where the basis turns its line to vertical" {
  north = each(12_600 - 1, 12_600, 12_600 + 1)
  expect_one_label_for_each_call(
    deed.read("basis: {bearing.text(north)}\nN 3 30 0 W 9\nS 3 30 0 E 8")
  )
}

test "labels go outside a parcel, whichever way it's walked" {
  page = drawn(deed.read(each(tilted_lot, tilted_lot.lines().reversed().join("\n"))))
  boundary = spots(page, "boundary")
  for i, element in elements(page, "label") {
    middle = boundary[i].mix(boundary[i + 1], 0.5)
    expect (label_center(element) - middle).length() < 20.0
    expect way(middle, label_center(element)).dot(way(vec2(425.0, 425.0), middle)) > 0.99
  }
}

test "the point of beginning is named, and an arrowhead shows the way from it" (
  call: (Bearing, SideLength),
) {
  page = drawn(deed_of(call, [], 0))
  (line, head) = (spots(page, "boundary"), spots(page, "direction"))
  expect way(head[0].mix(head[2], 0.5), head[1]).dot(way(line[0], line[1])) > 0.99

  [letters] = elements(page, "beginning-tag") else panic("expected one P.O.B.")
  at = vec2(x_of(letters), y_of(letters))
  expect (at - line[0]).length() < 45.0
}

test "a short gap is enlarged, turned as it is on the map" (north: Bearing) {
  // The last call overshoots, so the gap leads straight back along it.
  page = drawn(deed.read("basis: {bearing.text(north)}\n{tilted_lot}.01"))
  boundary = spots(page, "boundary")
  (first, last) = (spots(page, "detail-first"), spots(page, "detail-last"))
  expect spots(page, "detail-gap") == [last[1], first[0]]
  expect (first[0] - last[1]).length() > 50.0
  expect way(last[1], first[0]).dot(way(boundary[4], boundary[3])) > 0.9999
  expect way(first[0], first[1]).dot(way(boundary[0], boundary[1])) > 0.9999
  expect way(last[0], last[1]).dot(way(boundary[3], boundary[4])) > 0.9999
}

test "a gap that's plain on the map isn't enlarged" {
  expect elements(drawn(deed.read("{tilted_lot}\nN 0 0 0 E 20")), "detail-gap").is_empty()
}

test "every curve that disagrees is named on the plat, in red and on the sheet" (seed: Int) {
  calls = parcels.winding(seed)
  page = drawn(Deed { calls })
  red = drawing.words_of(page, "warning")
  for i, call in calls {
    words = "call {i + 1} has a chord of "
    if call is :curve(given) and given.arc is some(arc) and given.chord is some(chord) {
      made = 2.0 * F64(given.radius) * (F64(arc) / F64(given.radius) / 2.0).sin()
      stated = Unit.feet.length_text(chord.distance)
      off = (made - F64(chord.distance)).abs()
      if (off - 0.02).abs() < 1e-9 { continue }  // Plain floats can't settle this one.

      expect red.contains("{words}{stated}, but its radius and arc give {made.to_fixed(2)} ft")
        == (off > 0.02)
    } else {
      expect not red.contains(words)
    }
  }

  height = drawing.height_of(page)
  expect elements(page, "warning").all(line => y_of(line) < height - border)
}

test "a gap that may be zero is ringed and printed in red, and isn't enlarged" {
  half = "curve right, radius 30, arc 94.25"
  page = drawn(deed.read("N 0 0 0 E 100\n{half}\nS 0 0 0 E 100\n{half}"))
  expect elements(page, "gap").size == 1 and elements(page, "gap-ring").size == 1
  expect drawing.words_of(page, "warning") == "less than 1 in 1,000,000,000"
  expect elements(page, "detail-gap").is_empty()
}

// Returns how far a spot is from the circle through three others.
fn off_circle(spot: Spot, from: Spot, middle: Spot, to: Spot) -> F64 {
  (a, b, p) = (from - middle, to - middle, spot - middle)
  normal = (b * a.length_squared() - a * b.length_squared()).perpendicular()
  (p.dot(normal) - p.length_squared() * b.cross(a)).abs() / normal.length()
}

test "curves are drawn smooth and to scale, shaded and on the map" (seed: Int, north: Bearing) {
  calls = each(parcels.bent(seed, 6.0), parcels.winding(seed))
  (page, expected) = (drawn(Deed { calls, basis: Basis { north } }), model.survey(calls))
  (bar, boundary) = (spots(page, "scale-bar"), spots(page, "boundary"))
  stated = float(drawing.words_of(page, "scale").trim_suffix(" ft").replace(",", ""))
  scale = (bar[2] - bar[1]).length() / stated
  radians = (F64(north) / 3600.0).to_radians()
  (up, right) = (vec2(radians.sin(), -radians.cos()), vec2(radians.cos(), radians.sin()))

  for i, run in drawing.call_spots(page) {
    from = run[0]
    [middle, to] = [expected.middles[i], expected.steps[i]].map(
      step => from + (right * step.x + up * step.y) * scale
    ) else panic("there are two")
    expect (run[run.size - 1] - to).length() < 0.07
    expect (drawing.middle_of(run) - middle).length() < 0.1
    if (middle - from).length() < 1.0 { continue }
    for j in 1..run.size {
      expect off_circle(run[j - 1].mix(run[j], 0.5), from, middle, to) < 0.1
    }
  }

  // The parcel fills the map one way or the other, bulges and all.
  reach = boundary.map(spot => (spot - vec2(425.0, 425.0)).max_abs_component()).max() else 0.0
  expect 314.98 <= reach <= 315.0

  around = (expected.perimeter + expected.gap.length()) * scale
  area = expected.area * scale * scale
  expect spots(page, "parcel") == boundary
  expect (parcels.area_inside(boundary) - area).abs() < 0.02 * around + area * 1.2e-4
}

test "a curve's arrowhead is at its middle, and points along it" {
  page = drawn(deed.read("curve {each("left", "right")}, radius 50, arc 250, chord N 0 0 0 E 60"))
  middle = drawing.middle_of(spots(page, "boundary"))
  expect (spots(page, "direction")[1] - middle - vec2(0.0, -5.0)).length() < 0.05
}

test "the enlarged gap shows the way that a curve leaves and arrives" (north: Bearing) {
  // Both chords run north and south, while the circle runs west at the beginning.
  halves =
    "curve right, radius 50, chord N 0 0 0 E 100\ncurve right, radius 50, chord S 0 0 9 W 100"
  page = drawn(deed.read("basis: {bearing.text(north)}\n{halves}"))
  radians = (F64(north) / 3600.0).to_radians()
  west = -vec2(radians.cos(), radians.sin())
  (first, last) = (spots(page, "detail-first"), spots(page, "detail-last"))
  expect spots(page, "detail-gap") == [last[last.size - 1], first[0]]
  expect way(first[0], first[first.size - 1]).dot(west) > 0.9999
  expect way(last[0], last[last.size - 1]).dot(west) > 0.9999
}

test "an enlarged curve bends as it does on the map, and ends at the rim or before" {
  (radius, arc) = each((5, 30), (20, 120), (20, 1))
  lot = "N 0 0 0 E 600\nN 90 0 0 E 600\nS 0 0 0 E 600\nN 90 0 0 W 590"
  page = drawn(deed.read("{lot}\ncurve right, radius {radius}, arc {arc}"))
  (last, gap) = (spots(page, "detail-last"), spots(page, "detail-gap"))
  on_map = drawing.call_spots(page)[4]
  (end, beginning) = (on_map[on_map.size - 1], spots(page, "boundary")[0])
  times = (gap[1] - gap[0]).length() / (beginning - end).length()

  // The curve begins running west, so its center is due north of that.
  pixels = F64(radius) * (spots(page, "boundary")[1] - beginning).length() / 600.0
  center = gap[0] + (on_map[0] - vec2(0.0, pixels) - end) * times
  expect last.all(spot => ((spot - center).length() - pixels * times).abs() < 0.3)

  rim = drawing.circle_center(elements(page, "detail-rim")[0])
  expect last.all(spot => (spot - rim).length() < 68.02)
  expect (last[0] - rim).length() > 67.98
    or (last[0] - gap[0] - (on_map[0] - end) * times).length() < 0.3
}
