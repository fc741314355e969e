import ./drawing
import ./parcels { Steps }

test "a description is read with its title, unit and basis" {
  source = """
    \u{feff}# Book 12, page 40\r
    title: Lot 4: the mill seat
    unit: chains
    basis: N 3-30-00 W, magnetic north, 1887

    N 45°30'00" E 12.5
    S 0 0 1 W\t7
    """
  expect read(source) == Deed {
    title: "Lot 4: the mill seat",
    unit: :chains,
    basis: Basis { north: 1_283_400, name: "magnetic north, 1887" },
    calls: [parcels.line(163_800, 12.5), parcels.line(648_001, 7)],
  }
}

test "only the calls are needed" {
  expect read("N 0 0 0 E 1") == Deed { unit: :feet, calls: [parcels.line(0, 1)] }
  expect read("title: Lot 4\n") fails :no_calls
}

test "a line that can't be read is refused by its number, and never skipped" {
  (line, problem) = each(
    ("N 91 0 0 E 10", Problem.bad_bearing),
    ("thence along the creek", Problem.bad_bearing),
    ("basis: magnetic", Problem.bad_bearing),
    ("N 1 0 0 E", Problem.bad_distance),
    ("N 1 0 0 E 0", Problem.bad_distance),
    ("N 1 0 0 E -5", Problem.bad_distance),
    ("N 1 0 0 E 1,250", Problem.bad_distance),
    ("N 1 0 0 E 5 rods", Problem.bad_distance),
    ("N 1 0 0 E 1.0000001", Problem.bad_distance),
    ("N 1 0 0 E 9000000000000", Problem.too_long),
    ("unit: varas", Problem.bad_unit),
    ("units: feet", Problem.unknown_field),
    ("title: Lot 5", Problem.repeated_field),
  )
  expect read("title: Lot 4\nN 0 0 0 E 1\n{line}\n") fails :bad_line(3, found) and found == problem
}

test "a length shows every digit that was given" {
  expect Unit.feet.length_text(100) == "100.00 ft"
  expect Unit.chains.length_text(1234.5) == "1,234.50 ch"
  expect Unit.meters.length_text(0.000001) == "0.000001 m"
}

test "damaged input is read or refused, and never panics" (position: u8, inserted: Text) {
  source = "title: Lot 4\nunit: rods\nbasis: N 3-30-00 W, magnetic\nN 45 30 00 E 12.5\n"
  at = Int(position) % source.size
  _ = read("{source[..at]}{inserted}{source[at + 1..]}") catch _ { return }
}

test "a call that follows a comment and a lone carriage return isn't lost" {
  expect read("# Tract 2\rN 0 0 0 E 100\nN 90 0 0 E 100\n") fails :bad_line(1, :bad_line_end)
}

// These are all the ways that Unicode has to end a line.
const line_ends = ["\n", "\r\n", "\r", "\u{b}", "\u{c}", "\u{85}", "\u{2028}", "\u{2029}"]

test "every call that's written is read, or else the description is refused" (
  steps: Steps,
  position: u8,
) {
  calls = parcels.calls_of(steps)
  var lines = calls.map(
    call => "{bearing.text(parcels.course_of(call).bearing)} {parcels.course_of(call).distance}\n"
  )
  line_end = each(line_ends)
  words = each("", "# Tract 2", "title: Lot 4", "unit: feet", "basis: N 1 0 0 E, magnetic")
  lines.insert(Int(position) % calls.size, "{words}{line_end}")

  description = read(lines.join("")) catch _ {
    expect not line_end.ends_with("\n")
    return
  }

  expect description.calls == calls
}

fn curve_text(given: Curve) -> Text {
  var line = "curve {given.turn}, radius {given.radius}"
  if given.arc is some(arc) { line.add(", arc {arc}") }
  if given.chord is some(chord) {
    line.add(", chord {bearing.text(chord.bearing)} {chord.distance}")
  }

  line
}

test "curves that are written out read back" (seed: Int) {
  calls = parcels.winding(seed)
  lines = calls.map(call => match call {
    :line(course) => "{bearing.text(course.bearing)} {course.distance}"
    :curve(given) => curve_text(given)
  })

  expect read(lines.join("\n")).calls == calls
}

test "a curve's lengths and bearing are spelled as a line's are" {
  line = each(
    "curve left, radius 50, arc 64.35, chord N 90-00-00 W 60",
    "curve\tleft,radius  5e1 , arc +64.350,chord N90 0 0W60",
  )
  chord = Course { bearing: 972_000, distance: 60 }
  expect read(line).calls == [:curve(Curve { turn: :left, radius: 50, arc: 64.35, chord })]
}

test "a curve that can't be read or can't exist is refused by its line's number" {
  (line, problem) = each(
    ("curve", Problem.bad_curve),
    ("curve right, radius 25", Problem.bad_curve),
    ("curve, radius 25, arc 9", Problem.bad_curve),
    ("curve north, radius 25, arc 9", Problem.bad_curve),
    ("curveright, radius 25, arc 9", Problem.bad_curve),
    ("curve right, arc 9, radius 25", Problem.bad_curve),
    ("curve right, radius 25, chord N 0 0 0 E 9, arc 9", Problem.bad_curve),
    ("curve right, radius 25, arc 9, arc 9", Problem.bad_curve),
    ("curve right, radius 25, arc 9,", Problem.bad_curve),
    ("curve right, radius 1,250, arc 9", Problem.bad_curve),
    ("curve right radius 25 arc 9", Problem.bad_curve),
    ("curve right, radius 0, arc 9", Problem.bad_distance),
    ("curve right, radius 25, arc -9", Problem.bad_distance),
    ("curve right, radius 25, arc 9 ft", Problem.bad_distance),
    ("curve right, radius 25, chord N 0 0 0 E", Problem.bad_distance),
    ("curve right, radius 25, chord 9", Problem.bad_bearing),
    ("curve right, radius 25, chord N 0 0 0 E 50.000001", Problem.long_chord),
    ("curve right, radius 25, arc 78, chord N 0 0 0 E 51", Problem.long_chord),
    ("curve right, radius 25, arc 157.079633", Problem.long_arc),
    ("curve right, radius 25, arc 158, chord N 0 0 0 E 1", Problem.long_arc),
    ("curve right, radius 9e12, arc 9e12", Problem.too_long),
    ("curve right, radius 4e12, chord N 0 0 0 E 8e12", Problem.too_long),
    ("curve right, radius 9e12, arc 1, chord N 0 0 0 E 9e12", Problem.too_long),
  )
  expect read("title: Lot 4\nN 0 0 0 E 1\n{line}\n") fails :bad_line(3, found) and found == problem
}

test "a first call needs a chord, whatever comes before it" {
  expect read("# Lot 4\nunit: rods\ncurve left, radius 9, arc 9") fails :bad_line(3, :no_tangent)
}

test "a curve of any size is read or refused, and never panics" (
  radius: Distance,
  arc: Distance?,
  chord: Distance?,
) {
  var line = "curve left, radius {radius}"
  if arc is some(length) { line.add(", arc {length}") }
  if chord is some(length) { line.add(", chord N 12 0 0 E {length}") }
  description = read("N 0 0 0 E 0.000001\n{line}") catch _ { return }
  page = drawing.drawn(description)
  expect not page.contains("NaN") and not page.contains("inf")
}
