import ./model
import ./parcels { square }

// Reads a row back as a spreadsheet would.
fn cells_of(description: Deed) -> List<Text> {
  walked = traverse.walk(description)
  row = line(description, walked, Report.of(description, walked))
  row.split('\t').map(cell => "{cell}")
}

fn cells(source: Str) -> List<Text> { cells_of(deed.read(source)) }

test "a row is one line of seven fields, whatever the title" (before: Text, after: Text) {
  plain = deed.read(square)
  title = "{before}{each("", "\t", "\n", "\r\n", "\u{85}", "\u{2028}")}{after}"
  found = cells_of(Deed { ..plain, title })
  expect found[1..] == ["4", "feet", "400.00", "0.00", "0.2296", "closes exactly"]
  first = title.chars.first_where(char => char != ' ' and not char.is_unsafe_to_print())
  is_guarded = first is some('"' | '=' | '+' | '-' | '@')
  expect found[0].char_count() == title.char_count() + if is_guarded { 1 } else { 0 }
  expect not found[0].chars.any(char => char.is_unsafe_to_print())
}

test "a title gets an apostrophe just if a spreadsheet wouldn't take it for words" (rest: Text) {
  blank = each("", " ", "\t", " \u{1}\u{202e} ")
  first = Char(u8(each(0x21..0x7f)))
  found = cells_of(Deed { ..deed.read(square), title: "{blank}{first}{rest}" })[0]
  guard = if `"=+-@`.contains("{first}") { "'" } else { "" }
  expect found.starts_with("{guard}{" ".repeat(blank.char_count())}{first}")
  expect found.char_count() == guard.size + blank.char_count() + 1 + rest.char_count()
}

test "each control character in a title becomes a space, and nothing else changes" {
  code = each(0..0x100)
  char = Char(u8(code))
  shown = if code < 0x20 or 0x7f <= code <= 0x9f { ' ' } else { char }
  expect cells_of(Deed { ..deed.read(square), title: "é{char}{char}1" })[0] == "é{shown}{shown}1"
}

test "a title can't turn the row's figures backward" {
  expect cells("title: Lot\u{202e}4\n{square}")[0] == "Lot 4"
}

test "a row names each unit, and measures in its acres or hectares" {
  (unit, land) = each(
    ("feet", "0.2296"),
    ("meters", "1.0000"),
    ("chains", "1000.0000"),
    ("rods", "62.5000"),
    ("links", "0.1000"),
  )
  expect cells("unit: {unit}\n{square}")
    == ["", "4", unit, "400.00", "0.00", land, "closes exactly"]
}

test "a perimeter keeps every digit that the deed gave" {
  expect cells("N 0 0 0 E 1234567.000001\nS 0 0 0 E 1")[3] == "1234568.000001"
}

test "a gap is rounded to two places, unless that would hide it" {
  (overshoot, shown) = each(
    ("125", "0.13"),
    ("021", "0.02"),
    ("0149", "0.01"),
    ("005001", "0.01"),
    ("004999", "0.0050"),
    ("0033", "0.0033"),
    ("000001", "0.0000010"),
  )
  expect cells("{square}.{overshoot}")[4] == shown
}

test "a gap too small to measure has the report's words" {
  faint = "N 0 0 0 E 2\nS 0 0 1 E 1\nS 0 0 1 W 1"
  uncertain = "N 90 0 0 E 1\ncurve left, radius 9e12, arc 0.000001\nN 90 0 0 W 1.000001"
  (source, words) = each(
    (faint, "above zero, but less than 1 in 1,000,000,000"),
    (uncertain, "less than 1 in 1,000,000,000"),
  )
  expect cells(source)[4..] == [words, "0.0000", "assumes a straight line across the gap"]
}

test "an unreliable area is marked in the last field" {
  (source, remark) = each(
    (
      "N 90 0 0 E 10\nN 30 0 0 W 20\nN 90 0 0 E 10",
      "assumes a straight line across the gap; unreliable, since that line crosses call 2",
    ),
    (
      "{square}\n{square}",
      "closes exactly; unreliable, since the calls go around some land twice or backward",
    ),
  )
  expect cells(source)[6..] == [remark]
}

test "each curve that disagrees is reported in the last field" {
  source = """
    N 0-00-00 E 200
    curve right, radius 50, arc 294.81, chord N 90-00-00 E 60
    S 0-00-00 E 200
    curve right, radius 50, arc 70, chord N 90-00-00 W 60
    """
  expect cells(source)[6].split_text("; ").list() == [
    "closes exactly",
    "Curve check: call 2 has a chord of 60.00 ft, but its radius and arc give 19.23 ft",
    "Curve check: call 4 has a chord of 60.00 ft, but its radius and arc give 64.42 ft",
  ]
}

fn number(cell: Str) -> F64 { cell.to_float() else panic("not a bare number") }

test "a row has the report's figures and warnings, and the model's gap" (seed: Int) {
  calls = each(parcels.irregular(seed), parcels.bent(seed, 1.0), parcels.winding(seed))
  description = Deed { calls }
  reported = report.report_of(description)
  [_, count, _, perimeter, gap, land, remark] = cells_of(description) else panic("not seven fields")

  expect reported.perimeter.text().replace(",", "").starts_with("{perimeter} ft in {count} call")
  expect reported.area.figures.replace(",", "").contains("({land} acres)")
  expect remark.contains("unreliable") == reported.area.finding().is_warning
  expect remark.count("Curve check") == reported.curve_checks.size

  expected = model.survey(calls)
  if expected.gap.length() < expected.perimeter / 1e9 { return }  // This has no figures.
  expect number(gap) > 0.0 and (number(gap) - expected.gap.length()).abs() < 0.00501
}
