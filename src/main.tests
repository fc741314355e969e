// These tests run the real main on a simulated machine.
import server/scenarios { CommandResult, read_file, run_command, write_file }
import ./bearing
import ./drawing
import ./parcels { square }

const lot = "N 0 0 0 E 100\nN 90 0 0 E 100\nS 0 0 0 E 96\nN 90 0 0 W 97\n"

const lot_report = """
  Basis of bearings: none stated
  Perimeter: 393.00 ft in 4 calls
  Misclosure: 5.00 ft (1 in 79); S 36°52'12" W back to the beginning
  Area: 9,606.00 sq ft (0.2205 acres); assumes a straight line across the gap

  """

fn with_tool(scene: fn()) {
  scenarios.run(main, autostart: false, files: [("lot", lot)], scene)
}

test "a deed is drawn and reported from a file or from standard input" with scenarios {
  with_tool(() => {
    expect run_command("lot out.svg") == CommandResult { stdout: lot_report }
    expect run_command("- out.svg", input: lot) == CommandResult { stdout: lot_report }
    expect read_file("out.svg") is some(page) and page.starts_with("<svg ")
    expect read_file("out.svg") == drawing.drawn(deed.read(lot))
  })
}

const farm_report = """
  Basis of bearings: none stated
  Perimeter: 5,382.16 ft in 48 calls
  Misclosure: 0.0025 ft (1 in 2,167,457); S 61°32'45" W back to the beginning
  Area: 1,350,238.03 sq ft (30.9972 acres); assumes a straight line across the gap

  """

const branch_report = """
  Basis of bearings: magnetic north in 1902; N 04°30'00" W true is the deed's north
  Perimeter: 319.85 rd in 37 calls
  Misclosure: 0.13 rd (1 in 2,472); N 26°17'52" E back to the beginning
  Area: 5,976.07 sq rd (37.3504 acres); assumes a straight line across the gap

  """

test "a crowded plat has a line table, and its report doesn't" with scenarios {
  with_tool(() => {
    (source, stdout) = each((parcels.farm, farm_report), (parcels.branch, branch_report))
    write_file("creek.deed", source)
    expect run_command("creek.deed creek.svg") == CommandResult { stdout }
    expect read_file("creek.svg") is some(page) and page.contains(">Line table<")
  })
}

test "a bad description exits with 1, and a missing one with 2" with scenarios {
  with_tool(() => {
    expect run_command("- out.svg", input: "{lot}unit: yards") == CommandResult {
      exit_code: 1,
      stderr: "plat: line 5: expected feet, meters, chains, rods or links\n",
    }

    write_file("latin1", [u8(0xb0)])
    expect run_command("latin1 out.svg")
      == CommandResult { exit_code: 1, stderr: "plat: the description isn't UTF-8 text\n" }
    expect run_command("x out.svg")
      == CommandResult { exit_code: 2, stderr: "plat: \"x\": no such file or folder\n" }
    expect read_file("out.svg") is none
  })
}

test "a deed's own words can't control the terminal" with scenarios {
  with_tool(() => {
    result = run_command("- out.svg", input: "basis: N 1 0 0 E, \u{1b}[8m\n{lot}")
    expect result.exit_code == 0 and not result.stdout.contains("\u{1b}")
  })
}

test "the description is never overwritten" with scenarios {
  with_tool(() => {
    expect run_command("lot ./lot") == CommandResult {
      exit_code: 2,
      stderr: "plat: won't overwrite a file that isn't empty or an old plat\n",
    }

    expect read_file("lot") == lot
  })
}

test "a description that comes by standard input isn't overwritten" with scenarios {
  with_tool(() => {
    expect run_command("- lot", input: lot).exit_code == 2
    expect read_file("lot") == lot
  })
}

test "no description is overwritten, wherever the calls come from" (seed: Int) with scenarios {
  kept = parcels.irregular(seed)
    .map(
      call => "{bearing.text(parcels.course_of(call).bearing)} {parcels.course_of(call).distance}\n"
    )
    .join("")
  with_tool(() => {
    write_file("kept", kept)
    result = run_command("{each("kept", "./kept", "lot", "-")} kept", input: each(kept, lot))
    expect result.exit_code == 2 and result.stdout == ""
    expect read_file("kept") == kept
  })
}

test "a half-typed description and a file of notes aren't overwritten" with scenarios {
  half_typed = "title: Half typed\nN 0 0 0 E 660\nN 90 0 0 E 1,320.0O\n"
  notes = "Ask the county for Deed Book 41.\nThe old plat began <svg and was lost.\n"
  with_tool(() => {
    (source, kept) = each(("a.deed", half_typed), ("-", notes))
    write_file("a.deed", square)
    write_file("b.deed", kept)
    result = run_command("{source} b.deed", input: square)
    expect result.exit_code == 2 and result.stdout == "" and result.stderr.contains("overwrite")
    expect read_file("b.deed") == kept

    write_file("b.deed", half_typed)
    again = run_command("b.deed b.svg")
    expect again.exit_code == 1 and again.stdout == "" and again.stderr.contains("line 3")
  })
}

test "a file is replaced just if it's empty or begins with <svg" (rest: List<u8>) with scenarios {
  start = each("", "<sv", "<svg", "<SVG", " <svg", "\u{feff}<svg", "<?xml?>\n<svg", lot)
  contents = concat([start, rest])
  with_tool(() => {
    write_file("out", contents)
    result = run_command("lot out")
    if contents.is_empty() or contents.starts_with("<svg") {
      expect result == CommandResult { stdout: lot_report }
      expect read_file("out") == drawing.drawn(deed.read(lot))
    } else {
      expect result.exit_code == 2 and result.stdout == "" and result.stderr.contains("overwrite")
      expect scenarios.read_file_bytes("out") == contents
    }
  })
}

test "an empty file is replaced, and then so is the plat" with scenarios {
  with_tool(() => {
    write_file("a.deed", square)
    write_file("empty.svg", "")
    expect run_command("a.deed empty.svg") == CommandResult {
      stdout: """
        Basis of bearings: none stated
        Perimeter: 400.00 ft in 4 calls
        Misclosure: none; the calls close exactly
        Area: 10,000.00 sq ft (0.2296 acres)

        """,
    }

    expect read_file("empty.svg") == drawing.drawn(deed.read(square))

    open = "N 0 0 0 E 30\nN 90 0 0 E 40\n"
    expect run_command("- empty.svg", input: open) == CommandResult {
      stdout: """
        Basis of bearings: none stated
        Perimeter: 70.00 ft in 2 calls
        Misclosure: 50.00 ft (1 in 1); S 53°07'48" W back to the beginning
        Area: 600.00 sq ft (0.0138 acres); assumes a straight line across the gap

        """,
    }

    expect read_file("empty.svg") == drawing.drawn(deed.read(open))
  })
}

test "a file that can't be read is kept, and exits with 3" with scenarios {
  with_tool(() => {
    contents = each("", "<svg/>", "notes")
    write_file("out.svg", contents)
    scenarios.main_host().edit_disk(disk => { disk.denied = ["out.svg"] })
    result = run_command("lot out.svg")
    expect result.exit_code == 3 and result.stdout == ""
    expect read_file("out.svg") == contents
  })
}

test "a plat that can't be saved exits with 3" with scenarios {
  with_tool(() => {
    result = run_command("lot missing/out.svg")
    expect result.exit_code == 3 and result.stderr.starts_with("plat: the plat wasn't saved: ")
  })
}

fn expect_reported(source: Str, stdout: Str) {
  with_tool(() => {
    write_file("a.deed", source)
    expect run_command("a.deed a.svg") == CommandResult { stdout }
    expect read_file("a.svg") == drawing.drawn(deed.read(source))
  })
}

test "a street corner's curve leaves along the call before it" with scenarios {
  source = """
    N 0-00-00 E 100
    curve right, radius 25, arc 39.27
    N 90-00-00 E 75
    S 0-00-00 E 125
    N 90-00-00 W 100
    """
  stdout = """
    Basis of bearings: none stated
    Perimeter: 439.27 ft in 5 calls
    Misclosure: 0.000092 ft (1 in 4,783,506); N 90°00'00" W back to the beginning
    Area: 12,365.89 sq ft (0.2839 acres); assumes a straight line across the gap

    """
  expect_reported(source, stdout)
}

test "a lot on a cul-de-sac loses the land that its curve cuts off" with scenarios {
  source = """
    title: Lot 7, Elm Court
    N 36°52'12" W 110
    N 90°00'00" E 192
    S 36°52'12" W 110
    curve left, radius 50, arc 64.35, chord N 90°00'00" W 60
    """
  stdout = """
    Basis of bearings: none stated
    Perimeter: 476.35 ft in 4 calls
    Misclosure: 0.00031 ft (1 in 1,515,064); N 90°00'00" E back to the beginning
    Area: 10,679.22 sq ft (0.2452 acres); assumes a straight line across the gap

    """
  expect_reported(source, stdout)
}

test "two half circles close exactly" with scenarios {
  source = """
    curve right, radius 50, chord N 30 0 0 E 100
    curve right, radius 50, chord S 30 0 0 W 100
    """
  stdout = """
    Basis of bearings: none stated
    Perimeter: 314.16 ft in 2 calls
    Misclosure: none; the calls close exactly
    Area: 7,853.98 sq ft (0.1803 acres)

    """
  expect_reported(source, stdout)
}

test "a curve with no chord leaves the way that another curve ends" with scenarios {
  source = """
    unit: meters
    basis: N 3-30-00 W, magnetic north in 1931
    N 12-15-00 E 64.2
    curve right, radius 120, chord S 80-30-00 E 71.125
    curve left, radius 85.5, arc 52.4
    S 5-40-10 W 58.75
    N 83-04-00 W 129.84
    """
  stdout = """
    Basis of bearings: magnetic north in 1931; N 03°30'00" W true is the deed's north
    Perimeter: 377.40 m in 5 calls
    Misclosure: 0.021 m (1 in 18,295); N 00°20'53" E back to the beginning
    Area: 7,857.41 sq m (0.7857 hectares); assumes a straight line across the gap

    """
  expect_reported(source, stdout)
}

test "a closure that can't be judged exactly is never called none" with scenarios {
  source = """
    N 0-00-00 E 100
    curve right, radius 30, arc 94.25
    S 0-00-00 E 100
    curve right, radius 30, arc 94.25
    """
  stdout = """
    Basis of bearings: none stated
    Perimeter: 388.50 ft in 4 calls
    Misclosure: less than 1 in 1,000,000,000
    Area: 8,827.57 sq ft (0.2027 acres); assumes a straight line across the gap

    """
  expect_reported(source, stdout)
}

test "a curve that can't exist exits with 1, and says why" with scenarios {
  (input, line, word) = each(
    ("N 0 0 0 E 100\ncurve right, radius 50, chord N 90 0 0 E 100.01\n", "line 2", "diameter"),
    ("N 0 0 0 E 100\ncurve right, radius 50, arc 314.16\n", "line 2", "circle"),
    ("curve right, radius 50, arc 10\n", "line 1", "tangent"),
  )
  with_tool(() => {
    result = run_command("- x.svg", input: input)
    expect result.exit_code == 1 and result.stdout == "" and read_file("x.svg") is none
    expect result.stderr.contains(line) and result.stderr.contains(word)
  })
}

test "a curve whose figures disagree is reported, and its chord governs" with scenarios {
  source = """
    N 0-00-00 E 200
    curve right, radius 50, arc 294.81, chord N 90-00-00 E 60
    S 0-00-00 E 200
    N 90-00-00 W 60
    """
  stdout = """
    Basis of bearings: none stated
    Perimeter: 754.81 ft in 4 calls
    Misclosure: none; the calls close exactly
    Area: 19,445.23 sq ft (0.4464 acres)
    Curve check: call 2 has a chord of 60.00 ft, but its radius and arc give 19.23 ft

    """
  expect_reported(source, stdout)
}

test "a curve that turns the wrong way crosses a call" with scenarios {
  source = """
    N 0-00-00 E 20
    curve left, radius 60, chord N 90-00-00 E 100
    S 0-00-00 E 20
    N 90-00-00 W 100
    """
  stdout = """
    Basis of bearings: none stated
    Perimeter: 258.21 ft in 4 calls
    Misclosure: none; the calls close exactly
    Area: 111.91 sq ft (0.0026 acres); unreliable, since call 4 crosses call 2

    """
  expect_reported(source, stdout)
}

test "the README's curved example gives its report" with scenarios {
  stdout = """
    Basis of bearings: none stated
    Perimeter: 458.49 ft in 5 calls
    Misclosure: 0.0033 ft (1 in 139,403); S 89°23'07" E back to the beginning
    Area: 10,589.67 sq ft (0.2431 acres); assumes a straight line across the gap

    """
  expect_reported(parcels.elm_court, stdout)
}

const assumes = "assumes a straight line across the gap"

// The plat is compared with the one that the same deed gives without the option.
fn expect_row(source: Str, row: Str) {
  with_tool(() => {
    write_file("a.deed", source)
    expect run_command("--row {each("a.deed", "-")} a.svg", input: source)
      == CommandResult { stdout: "{row}\n" }
    expect run_command("a.deed b.svg").exit_code == 0
    expect read_file("a.svg") is some(page) and read_file("b.svg") == page
  })
}

test "--row prints one line in place of the report" with scenarios {
  source = """
    title: Book 112, page 40
    N 2-15-00 W 1320.5
    N 88-30-00 E 990
    S 1-45-00 E 1318.2
    S 88-22-00 W 978.1
    """
  stdout = """
    Basis of bearings: none stated
    Perimeter: 4,606.80 ft in 4 calls
    Misclosure: 0.38 ft (1 in 12,206); N 79°46'17" W back to the beginning
    Area: 1,298,537.16 sq ft (29.8103 acres); assumes a straight line across the gap

    """
  row = "Book 112, page 40\t4\tfeet\t4606.80\t0.38\t29.8103\t{assumes}\n"
  with_tool(() => {
    write_file("1952.deed", source)
    expect run_command("--row 1952.deed 1952.svg") == CommandResult { stdout: row }
    expect run_command("1952.deed 1952.svg") == CommandResult { stdout }
  })
}

test "a row with no title begins with an empty field" with scenarios {
  source = """
    unit: chains
    N 20-00-00 E 10
    S 70-00-00 E 5.25
    S 20-00-00 W 10
    N 70-00-00 W 5.25
    """
  expect_row(source, "\t4\tchains\t30.50\t0.00\t5.2500\tcloses exactly")
}

test "a row in meters gives hectares, and rounds its gap to two places" with scenarios {
  source = """
    title: Parcelle 12, Côte-Nord
    unit: meters
    basis: N 3-30-00 W, magnetic north in 1931
    N 12-15-00 E 64.2
    curve right, radius 120, chord S 80-30-00 E 71.125
    curve left, radius 85.5, arc 52.4
    S 5-40-10 W 58.75
    N 83-04-00 W 129.84
    """
  expect_row(source, "Parcelle 12, Côte-Nord\t5\tmeters\t377.40\t0.02\t0.7857\t{assumes}")
}

test "a row's numbers have no commas, and its title has no tab" with scenarios {
  source = """
    title: Bar K\tRanch, "north" pasture
    N 0-00-00 E 10560.125
    N 90-00-00 E 15840
    S 0-00-00 E 10560.125
    N 90-00-00 W 14520
    """
  title = `Bar K Ranch, "north" pasture`
  expect_row(source, "{title}\t4\tfeet\t51480.25\t1320.00\t3840.0455\t{assumes}")
}

test "a row of curves can close exactly" with scenarios {
  source = """
    title: Well lot
    unit: rods
    curve right, radius 50, arc 157.08, chord N 30-00-00 E 100
    curve right, radius 50, chord S 30-00-00 W 100
    """
  expect_row(source, "Well lot\t2\trods\t314.16\t0.00\t49.0874\tcloses exactly")
}

test "a run that saves no plat prints no row, and fails as it would without one" with scenarios {
  chain = "Lot 1\t4\tfeet\t400.00\t0.00\t0.2296\tcloses exactly\n"
  (operands, exit_code, words) = each(
    ("bad.deed bad.svg", 1, "line 3"),
    ("a.deed chain.tsv", 2, "overwrite"),
    ("missing.deed a.svg", 2, "no such file"),
    ("a.deed missing/a.svg", 3, "wasn't saved"),
  )
  with_tool(() => {
    write_file("bad.deed", "title: Lot 9\nN 0-00-00 E 100\nN 95-00-00 E 50\n")
    write_file("a.deed", "N 0-00-00 E 100\nS 60-00-00 E 100\nS 60-00-00 W 100\n")
    write_file("chain.tsv", chain)
    result = run_command("--row {operands}")
    expect result.exit_code == exit_code and result.stdout == "" and result.stderr.contains(words)
    expect result == run_command(operands)
    expect read_file("chain.tsv") == chain
  })
}

const triangle = "N 0 0 0 E 100\nS 60 0 0 E 100\nS 60 0 0 W 100\n"
const forty = "N 0 0 0 E 1320\nN 90 0 0 E 1320\nS 0 0 0 E 1320\nN 90 0 0 W 1320\n"

test "a title that begins like a quotation or a formula gets an apostrophe" with scenarios {
  short = "N 0 0 0 E 330\nN 90 0 0 E 660\nS 0 0 0 E 330\nN 90 0 0 W 659.5\n"
  strip = "N 0 0 0 E 10\nN 90 0 0 E 4\nS 0 0 0 E 10\nN 90 0 0 W 4\nunit: chains\n"
  (source, row) = each(
    (
      "title: \"Old Mill tract\n{triangle}",
      "'\"Old Mill tract\t3\tfeet\t300.00\t0.00\t0.0994\tcloses exactly",
    ),
    ("title: =1+1\n{short}", "'=1+1\t4\tfeet\t1979.50\t0.50\t5.0000\t{assumes}"),
    (
      "title:   -4 acres, sold off in 1931\n{strip}",
      "'-4 acres, sold off in 1931\t4\tchains\t28.00\t0.00\t4.0000\tcloses exactly",
    ),
    (
      "title: \u{1}@ the ford\n{square}",
      "' @ the ford\t4\tfeet\t400.00\t0.00\t0.2296\tcloses exactly",
    ),
    ("title: +40 acres\n{forty}", "'+40 acres\t4\tfeet\t5280.00\t0.00\t40.0000\tcloses exactly"),
  )
  expect_row(source, row)
}

test "a title that only has such marks further on stays as it is" with scenarios {
  title = `'49 survey, "NE" = 40 +/-`
  expect_row("title: {title}\n{forty}", "{title}\t4\tfeet\t5280.00\t0.00\t40.0000\tcloses exactly")
}

test "a lot that begins near a corner is reported as usual" with scenarios {
  stdout = """
    Basis of bearings: none stated
    Perimeter: 1,000.00 ft in 5 calls
    Misclosure: none; the calls close exactly
    Area: 40,000.00 sq ft (0.9183 acres)

    """
  expect_reported(parcels.front_lot, stdout)
}

test "a basis that wraps on the plat is one line of the report" with scenarios {
  name = "ЗЕМЕЛЬНЫЙ УЧАСТОК ЖИЛИЩНОГО ФОНДА МОСКОВСКОЙ ОБЛАСТИ"
  stdout = """
    Basis of bearings: {name}; N 01°00'00" E true is the deed's north
    Perimeter: 400.00 ft in 4 calls
    Misclosure: none; the calls close exactly
    Area: 10,000.00 sq ft (0.2296 acres)

    """
  expect_reported("title: ДОМОВЛАДЕНИЕ ШИШКИНА\nbasis: N 1 0 0 E, {name}\n{square}", stdout)
}
