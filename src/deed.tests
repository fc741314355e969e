import ./parcels { Steps }

test "a description is read with its title, unit and basis" {
  source = """
    \u{feff}# Book 12, page 40\r
    title: Lot 4: the mill seat
    unit: chains
    basis: N 3-30-00 W, magnetic north, 1887

    N 45°30'00" E 12.5
    S 0 0 1 W\t7
    """
  expect read(source) == Deed {
    title: "Lot 4: the mill seat",
    unit: :chains,
    basis: Basis { north: 1_283_400, name: "magnetic north, 1887" },
    calls: [parcels.line(163_800, 12.5), parcels.line(648_001, 7)],
  }
}

test "only the calls are needed" {
  expect read("N 0 0 0 E 1") == Deed { unit: :feet, calls: [parcels.line(0, 1)] }
  expect read("title: Lot 4\n") fails :no_calls
}

test "a line that can't be read is refused by its number, and never skipped" {
  (line, problem) = each(
    ("N 91 0 0 E 10", Problem.bad_bearing),
    ("thence along the creek", Problem.bad_bearing),
    ("basis: magnetic", Problem.bad_bearing),
    ("N 1 0 0 E", Problem.bad_distance),
    ("N 1 0 0 E 0", Problem.bad_distance),
    ("N 1 0 0 E -5", Problem.bad_distance),
    ("N 1 0 0 E 1,250", Problem.bad_distance),
    ("N 1 0 0 E 5 rods", Problem.bad_distance),
    ("N 1 0 0 E 1.0000001", Problem.bad_distance),
    ("N 1 0 0 E 9000000000000", Problem.too_long),
    ("unit: varas", Problem.bad_unit),
    ("units: feet", Problem.unknown_field),
    ("title: Lot 5", Problem.repeated_field),
  )
  expect read("title: Lot 4\nN 0 0 0 E 1\n{line}\n") fails :bad_line(3, found) and found == problem
}

test "a length shows every digit that was given" {
  expect Unit.feet.length_text(100) == "100.00 ft"
  expect Unit.chains.length_text(1234.5) == "1,234.50 ch"
  expect Unit.meters.length_text(0.000001) == "0.000001 m"
}

test "damaged input is read or refused, and never panics" (position: u8, inserted: Text) {
  source = "title: Lot 4\nunit: rods\nbasis: N 3-30-00 W, magnetic\nN 45 30 00 E 12.5\n"
  at = Int(position) % source.size
  _ = read("{source[..at]}{inserted}{source[at + 1..]}") catch _ { return }
}

test "a call that follows a comment and a lone carriage return isn't lost" {
  expect read("# Tract 2\rN 0 0 0 E 100\nN 90 0 0 E 100\n") fails :bad_line(1, :bad_line_end)
}

// These are all the ways that Unicode has to end a line.
const line_ends = ["\n", "\r\n", "\r", "\u{b}", "\u{c}", "\u{85}", "\u{2028}", "\u{2029}"]

test "every call that's written is read, or else the description is refused" (
  steps: Steps,
  position: u8,
) {
  calls = parcels.calls_of(steps)
  var lines = calls.map(
    call => "{bearing.text(parcels.course_of(call).bearing)} {parcels.course_of(call).distance}\n"
  )
  line_end = each(line_ends)
  words = each("", "# Tract 2", "title: Lot 4", "unit: feet", "basis: N 1 0 0 E, magnetic")
  lines.insert(Int(position) % calls.size, "{words}{line_end}")

  description = read(lines.join("")) catch _ {
    expect not line_end.ends_with("\n")
    return
  }

  expect description.calls == calls
}
