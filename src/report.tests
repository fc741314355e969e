import ./bearing { Bearing }
import ./grid
import ./model
import ./parcels { square }

pub fn report_of(description: Deed) -> Report { Report.of(description, traverse.walk(description)) }

fn finding(heading: Str, source: Str) -> Text {
  all = report_of(deed.read(source)).findings()
  (all.first_where(found => found.heading == heading) else panic("no such heading")).text()
}

test "an acre or a hectare is measured in each unit" {
  (unit, width, depth, expected) = each(
    ("feet", 66, 660, "43,560.00 sq ft (1.0000 acres)"),
    ("chains", 1, 10, "10.00 sq ch (1.0000 acres)"),
    ("rods", 4, 40, "160.00 sq rd (1.0000 acres)"),
    ("links", 100, 1000, "100,000.00 sq lk (1.0000 acres)"),
    ("meters", 100, 100, "10,000.00 sq m (1.0000 hectares)"),
  )
  calls = "N 30 0 0 E {depth}\nS 60 0 0 E {width}\nS 30 0 0 W {depth}\nN 60 0 0 W {width}"
  expect finding("Area", "unit: {unit}\n{calls}") == expected
  expect finding("Misclosure", calls) == "none; the calls close exactly"
}

test "a gap too small for two decimal places is still printed" {
  triangle = "N 0 0 0 E 300\nN 90 0 0 E 400\nS 53 07 48 W 500"
  expect finding("Misclosure", triangle).starts_with("0.00089 ft (1 in 1,34")
  expect finding("Area", triangle).ends_with("; assumes a straight line across the gap")
}

test "a gap too small to measure is still printed" {
  expect finding("Misclosure", "N 0 0 0 E 2\nS 0 0 1 E 1\nS 0 0 1 W 1")
    == "above zero, but less than 1 in 1,000,000,000"
}

test "no gap is printed as zero" (digits: u16) {
  length = (F64(digits) + 1.0) * (10.0).powi(each(-16..=8))
  shown = gap_text(length, :feet).trim_suffix(" ft").replace(",", "").to_float()
  expect shown is some(number) and (number - length).abs() <= length * 0.05
}

test "the basis is reported as it was given" {
  (line, expected) = each(
    ("", "none stated"),
    ("basis: N 3 30 0 W", `N 03°30'00" W true is the deed's north`),
    ("basis: N 0 0 9 E, grid", `grid; N 00°00'09" E true is the deed's north`),
  )
  expect finding("Basis of bearings", "{line}\nN 0 0 0 E 1") == expected
}

test "the area of a boundary that crosses itself comes with a warning" {
  open = "N 90 0 0 E 10\nN 30 0 0 W 20\nN 90 0 0 E 10"
  expect finding("Area", open).ends_with("gap; unreliable, since that line crosses call 2")
  expect finding("Area", "{open}\nS 30 0 0 W 20")
    == "0.00 sq ft (0.0000 acres); unreliable, since call 4 crosses call 2"
}

fn number(word: Str) -> F64 {
  word.trim_chars(ascii_set("()")).replace(",", "").to_float() else panic("not a number")
}

test "an irregular parcel's printed figures are the model's, rounded" (seed: Int) {
  // Without its last call, a parcel has a large gap.
  all = parcels.irregular(seed)
  description = Deed { calls: all[..all.size - each(0, 1)] }
  expected = model.survey(description.calls)
  Report { perimeter, misclosure, area, curve_checks, .. } = report_of(description)
  expect curve_checks.is_empty()
  expect (number(perimeter.text().cut(' ').0) - expected.perimeter).abs() < 1e-6

  [squares, "sq", "ft", acres, "acres)"] = area.figures.words().list() else panic("not an area")
  expect (number(squares) - expected.area).abs() < 0.00501
  expect (number(acres) - expected.area / 43_560.0).abs() < 0.0000501
  expect area.caveats.first() == "assumes a straight line across the gap"

  gap = expected.gap.length()
  if gap < expected.perimeter / 1e9 { return }  // A gap this faint has no figures.

  [length, "ft", "(1", "in", ratio] = misclosure.clauses[0].words().list() else panic("not a gap")
  expect (number(length) - gap).abs() < min(0.00501, gap * 0.05)
  expect (number(ratio) - expected.perimeter / gap).abs() < 0.5 + number(ratio) * 2e-6
  expect bearing.read(misclosure.clauses[1].trim_suffix(" back to the beginning")) is some(way)
    and expected.seconds_from_gap(way) < 1.0
}

test "an area that's spoiled at a corner comes with a warning" {
  calls = each(
    // A figure eight, whose lines cross at a corner.
    "{square}\nN 90 0 0 W 50\nS 0 0 0 E 50\nN 90 0 0 E 50\nN 0 0 0 E 50",
    // The same calls, copied twice.
    "{square}\n{square}",
    // An excepted lot that's walked the same way as the tract, and so is added to it.
    "{square}\nN 45 0 0 E 20\nN 0 0 0 E 9\nN 90 0 0 E 9\nS 0 0 0 E 9\nN 90 0 0 W 9\nS 45 0 0 W 20",
  )
  expect finding("Area", calls).contains("; unreliable, since ")
}

fn area_of_legs(legs: [grid.Leg], north: Bearing) -> Finding {
  // Without its last call, a boundary is the same but for a gap.
  calls = grid.calls_of(legs[..legs.size - each(0, 1)], north)
  report_of(Deed { calls }).area.finding()
}

test "an area with no warning is that of the land inside the boundary" (seed: Int, north: Bearing) {
  legs = grid.wander(seed)
  area = area_of_legs(legs, north)
  squares = grid.turns_around_squares(legs).size
  expect area.is_warning or number(area.text().cut(' ').0) == F64(squares * 100)
}

test "a boundary that only meets itself at corners is warned of just when its area is wrong" (
  seed: Int,
  north: Bearing,
) {
  legs = grid.by_single_squares(grid.wander(seed))
  area = area_of_legs(legs, north)
  turns = grid.turns_around_squares(legs)
  expect area.is_warning == (turns.sum().abs() != turns.size)
  expect area.text().contains("; unreliable, since ") == area.is_warning
}

test "an excepted lot that's walked against the tract is subtracted, with no warning" {
  excepted = "N 90 0 0 E 9\nN 0 0 0 E 9\nN 90 0 0 W 9\nS 0 0 0 E 9"
  expect finding("Area", "{square}\nN 45 0 0 E 20\n{excepted}\nS 45 0 0 W 20")
    == "9,919.00 sq ft (0.2277 acres)"
}

test "a slight overshoot neither brings a warning nor hides one" {
  lot = "N 0 0 0 E 100\nN 90 0 0 E 100\nS 0 0 0 E 99.9\nN 90 0 0 W 100.1"
  backward = "\nN 0 0 0 E 1\nN 90 0 0 W 1\nS 0 0 0 E 1\nN 90 0 0 E 1\nN 90 0 0 E 100"
  expect finding("Area", lot).ends_with("across the gap")
  expect finding("Area", lot.replace("\nN 90 0 0 E 100", backward)).ends_with("twice or backward")
}

test "each curve that disagrees has its own line after the area, in order" {
  description = deed.read("""
    unit: meters
    curve left, radius 50, arc 64.35, chord N 0 0 0 E 60.0201
    curve left, radius 50, arc 64.35, chord N 0 0 0 E 60.01
    N 0 0 0 E 5
    curve right, radius 5000, arc 2000.001, chord N 0 0 0 E 1900
    """)
  lines = report_of(description).curve_checks.map(each => each.text())
  expect lines == [
    "call 1 has a chord of 60.0201 m, but its radius and arc give 60.00 m",
    "call 4 has a chord of 1,900.00 m, but its radius and arc give 1,986.694 m",
  ]
}

test "the perimeter counts each arc as it's shown" {
  // Each of these arcs is 64.35011, so unrounded they'd add up to 6,435.01.
  expect finding("Perimeter", "curve left, radius 50, chord N 0 0 0 E 60\n".repeat(100))
    == "6,435.00 ft in 100 calls"
}

test "a tiny gap is only said to be above zero if every curve has a chord" {
  faint = "curve left, radius 9, chord N 0 0 0 E 2\nS 0 0 1 E 1\nS 0 0 1 W 1"
  expect finding("Misclosure", faint) == "above zero, but less than 1 in 1,000,000,000"

  // This arc's chord runs due east, to the last digit that a float has.
  flat = "N 90 0 0 E 1\ncurve left, radius 9e12, arc 0.000001\nN 90 0 0 W 1.000001"
  expect finding("Misclosure", flat) == "less than 1 in 1,000,000,000"
}

test "curves that only meet at corners are warned of just when their area is wrong" (
  seed: Int,
  way: Bearing,
) {
  legs = grid.by_single_squares(grid.wander(seed))
  calls = grid.bowed_calls_of(legs, each(way, 0, 162_000), each(7.1, 30, 1e6, 9e12))
  area = report_of(Deed { calls }).area.finding()
  turns = grid.turns_around_squares(legs)
  expect area.is_warning == (turns.sum().abs() != turns.size)
  expect number(area.text().cut(' ').0) == F64(turns.sum().abs() * 100)
}

test "a parcel that's bent without crossing has no warning" (seed: Int) {
  walked = traverse.walk(Deed { calls: each(parcels.bent(seed, 1.0), parcels.winding(seed)) })
  expect crossing.first(walked) is not none or not crossing.miscounts_land(walked)
}

fn circle(turn: Str, radius: Int, way: Bearing) -> Text {
  [way, bearing.turned(way, 648_000)]
    .map(chord => "curve {turn}, radius {radius}, chord {bearing.text(chord)} {2 * radius}\n")
    .join("")
}

test "circles that touch are counted once each, or else warned of" (way: Bearing) {
  (start, back) = (circle("right", 50, way), bearing.turned(way, 648_000))
  expect finding("Area", start + circle("left", 20, way)) == "6,597.34 sq ft (0.1515 acres)"
  expect finding("Area", start + circle("right", 20, back)) == "9,110.62 sq ft (0.2092 acres)"

  other = each(start, circle("right", 20, way), circle("left", 20, back))
  expect finding("Area", start + other).ends_with("twice or backward")
}

test "a curve may overshoot the beginning a little, on it or to either side" (north: Bearing) {
  ways = [0, 324_000, 648_000].map(turn => bearing.text(bearing.turned(north, turn)))
  opening = each(
    "{ways[0]} 100\ncurve right, radius 30, chord {ways[1]} 60\n{ways[2]} 100",
    "curve right, radius 30, chord {ways[1]} 60",
  )
  radius = each(29.999, 30, 30.001)
  closing = "{opening}\ncurve right, radius {radius}, arc"
  expect finding("Area", "{closing} {each(94.25, 94.3, 95, 98)}").ends_with("across the gap")
}

test "a curve that overshoots by a long way is warned of" {
  around = "curve right, radius 30, chord N 90 0 0 E 60\ncurve right, radius 30, arc 130"
  expect finding("Area", around).contains("unreliable")
}

test "a clipped corner's area has no warning, wherever it begins" (north: Bearing) {
  ways = [0, 90, 225].map(degrees => bearing.text(bearing.turned(north, degrees * 3600)))
  (radius, chord) = each((25, 35.35), (25, 35.36), (5, 7.07), (3, 4.25), (900, 1272.8))
  sides = [
    "{ways[0]} {radius}",
    "{ways[1]} {radius}",
    "curve left, radius {radius}, chord {ways[2]} {chord}",
  ]
  at = each(0..3)
  expect finding("Area", (sides[at..] + sides[..at]).join("\n")).ends_with("across the gap")
}

test "a curve that's smaller than the rounding of its corners doesn't hide a warning" (
  way: Bearing,
) {
  ways = [0, 432_000, 864_000].map(turn => bearing.text(bearing.turned(way, turn)))
  speck = "curve right, radius 0.000001, arc 0.000003\n".repeat(200)
  triangle = ways.map(each => "{each} 1e11\n{speck}").join("")
  expect finding("Area", triangle + triangle).contains("unreliable")
}
