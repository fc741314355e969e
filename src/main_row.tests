// The row that the command prints with --row.
import server/scenarios { CommandResult, read_file, run_command, write_file }
import ./main { with_tool }
import ./parcels { square }

const assumes = "assumes a straight line across the gap"

// The plat is compared with the one that the same deed gives without the option.
fn expect_row(source: Str, row: Str) {
  with_tool(() => {
    write_file("a.deed", source)
    expect run_command("--row {each("a.deed", "-")} a.svg", input: source)
      == CommandResult { stdout: "{row}\n" }
    expect run_command("a.deed b.svg").exit_code == 0
    expect read_file("a.svg") is some(page) and read_file("b.svg") == page
  })
}

test "--row prints one line in place of the report" with scenarios {
  source = """
    title: Book 112, page 40
    N 2-15-00 W 1320.5
    N 88-30-00 E 990
    S 1-45-00 E 1318.2
    S 88-22-00 W 978.1
    """
  stdout = """
    Basis of bearings: none stated
    Perimeter: 4,606.80 ft in 4 calls
    Misclosure: 0.38 ft (1 in 12,206); N 79°46'17" W back to the beginning
    Area: 1,298,537.16 sq ft (29.8103 acres); assumes a straight line across the gap

    """
  row = "Book 112, page 40\t4\tfeet\t4606.80\t0.38\t29.8103\t{assumes}\n"
  with_tool(() => {
    write_file("1952.deed", source)
    expect run_command("--row 1952.deed 1952.svg") == CommandResult { stdout: row }
    expect run_command("1952.deed 1952.svg") == CommandResult { stdout }
  })
}

test "a row with no title begins with an empty field" with scenarios {
  source = """
    unit: chains
    N 20-00-00 E 10
    S 70-00-00 E 5.25
    S 20-00-00 W 10
    N 70-00-00 W 5.25
    """
  expect_row(source, "\t4\tchains\t30.50\t0.00\t5.2500\tcloses exactly")
}

test "a row in meters gives hectares, and rounds its gap to two places" with scenarios {
  source = """
    title: Parcelle 12, Côte-Nord
    unit: meters
    basis: N 3-30-00 W, magnetic north in 1931
    N 12-15-00 E 64.2
    curve right, radius 120, chord S 80-30-00 E 71.125
    curve left, radius 85.5, arc 52.4
    S 5-40-10 W 58.75
    N 83-04-00 W 129.84
    """
  expect_row(source, "Parcelle 12, Côte-Nord\t5\tmeters\t377.40\t0.02\t0.7857\t{assumes}")
}

test "a row's numbers have no commas, and its title has no tab" with scenarios {
  source = """
    title: Bar K\tRanch, "north" pasture
    N 0-00-00 E 10560.125
    N 90-00-00 E 15840
    S 0-00-00 E 10560.125
    N 90-00-00 W 14520
    """
  title = `Bar K Ranch, "north" pasture`
  expect_row(source, "{title}\t4\tfeet\t51480.25\t1320.00\t3840.0455\t{assumes}")
}

test "a row of curves can close exactly" with scenarios {
  source = """
    title: Well lot
    unit: rods
    curve right, radius 50, arc 157.08, chord N 30-00-00 E 100
    curve right, radius 50, chord S 30-00-00 W 100
    """
  expect_row(source, "Well lot\t2\trods\t314.16\t0.00\t49.0874\tcloses exactly")
}

test "a row shows a small gap, and ends with a curve check" with scenarios {
  source = """
    title: Lot 12
    N 0-00-00 E 200
    curve right, radius 50, arc 70, chord N 90-00-00 E 60
    S 0-00-00 E 200
    N 90-00-00 W 59.997
    """
  check = "Curve check: call 2 has a chord of 60.00 ft, but its radius and arc give 64.42 ft"
  expect_row(source, "Lot 12\t4\tfeet\t529.997\t0.0030\t0.2849\t{assumes}; {check}")
}

test "a row says when the line across the gap crosses a call" with scenarios {
  source = """
    title: Tract 2
    N 90-00-00 E 400
    N 30-00-00 W 600
    N 90-00-00 E 500
    """
  doubt = "unreliable, since that line crosses call 2"
  expect_row(source, "Tract 2\t3\tfeet\t1500.00\t793.73\t0.5964\t{assumes}; {doubt}")
}

const triangle = "N 0 0 0 E 100\nS 60 0 0 E 100\nS 60 0 0 W 100\n"
const forty = "N 0 0 0 E 1320\nN 90 0 0 E 1320\nS 0 0 0 E 1320\nN 90 0 0 W 1320\n"

test "a title that begins like a quotation or a formula gets an apostrophe" with scenarios {
  short = "N 0 0 0 E 330\nN 90 0 0 E 660\nS 0 0 0 E 330\nN 90 0 0 W 659.5\n"
  strip = "N 0 0 0 E 10\nN 90 0 0 E 4\nS 0 0 0 E 10\nN 90 0 0 W 4\nunit: chains\n"
  (source, row) = each(
    (
      "title: \"Old Mill tract\n{triangle}",
      "'\"Old Mill tract\t3\tfeet\t300.00\t0.00\t0.0994\tcloses exactly",
    ),
    ("title: =1+1\n{short}", "'=1+1\t4\tfeet\t1979.50\t0.50\t5.0000\t{assumes}"),
    (
      "title:   -4 acres, sold off in 1931\n{strip}",
      "'-4 acres, sold off in 1931\t4\tchains\t28.00\t0.00\t4.0000\tcloses exactly",
    ),
    (
      "title: \u{1}@ the ford\n{square}",
      "' @ the ford\t4\tfeet\t400.00\t0.00\t0.2296\tcloses exactly",
    ),
    ("title: +40 acres\n{forty}", "'+40 acres\t4\tfeet\t5280.00\t0.00\t40.0000\tcloses exactly"),
  )
  expect_row(source, row)
}

test "a title that only has such marks further on stays as it is" with scenarios {
  title = `'49 survey, "NE" = 40 +/-`
  expect_row("title: {title}\n{forty}", "{title}\t4\tfeet\t5280.00\t0.00\t40.0000\tcloses exactly")
}

test "a run that saves no plat prints no row, and fails as it would without one" with scenarios {
  chain = "Lot 1\t4\tfeet\t400.00\t0.00\t0.2296\tcloses exactly\n"
  (operands, exit_code, words) = each(
    ("bad.deed bad.svg", 1, "line 3"),
    ("a.deed chain.tsv", 2, "overwrite"),
    ("missing.deed a.svg", 2, "no such file"),
    ("a.deed missing/a.svg", 3, "wasn't saved"),
  )
  with_tool(() => {
    write_file("bad.deed", "title: Lot 9\nN 0-00-00 E 100\nN 95-00-00 E 50\n")
    write_file("a.deed", "N 0-00-00 E 100\nS 60-00-00 E 100\nS 60-00-00 W 100\n")
    write_file("chain.tsv", chain)
    result = run_command("--row {operands}")
    expect result.exit_code == exit_code and result.stdout == "" and result.stderr.contains(words)
    expect result == run_command(operands)
    expect read_file("chain.tsv") == chain
  })
}
