// The report that the command prints.
import server/scenarios { CommandResult, read_file, run_command, write_file }
import ./deed
import ./drawing
import ./main { lot, with_tool }
import ./parcels { square }

fn expect_reported(source: Str, stdout: Str) {
  with_tool(() => {
    write_file("a.deed", source)
    expect run_command("{each("a.deed", "-")} a.svg", input: source) == CommandResult { stdout }
    expect read_file("a.svg") == drawing.drawn(deed.read(source))
  })
}

test "a description may mix its spellings, and have a byte-order mark and CR LF" with scenarios {
  source = """
    \u{feff}# Book 7, page 112
    unit: links
    basis: N 2 15 0 E

    N 12°30'00" E 1e3
    # to a white oak
    S 79-45-00 E +750.5
    S 12 0 0 W 1130.25
    N 69 49 30 W 767

    """
  stdout = """
    Basis of bearings: N 02°15'00" E true is the deed's north
    Perimeter: 3,647.75 lk in 4 calls
    Misclosure: 1.73 lk (1 in 2,111); S 01°00'21" W back to the beginning
    Area: 803,194.86 sq lk (8.0319 acres); assumes a straight line across the gap

    """
  expect_reported(source.replace("\n", "\r\n"), stdout)
}

test "a gap that's too small to measure is still above zero" with scenarios {
  source = """
    N 0-00-00 E 5280
    N 90-00-00 E 5280
    S 0-00-00 E 5280
    N 90-00-00 W 5280.000001
    """
  stdout = """
    Basis of bearings: none stated
    Perimeter: 21,120.000001 ft in 4 calls
    Misclosure: above zero, but less than 1 in 1,000,000,000
    Area: 27,878,400.00 sq ft (640.0000 acres); assumes a straight line across the gap

    """
  expect_reported(source, stdout)
}

test "calls that are given twice make the area unreliable" with scenarios {
  source = """
    N 0-00-00 E 330
    N 90-00-00 E 132
    S 0-00-00 E 330
    N 90-00-00 W 132
    N 0-00-00 E 330
    N 90-00-00 E 132
    S 0-00-00 E 330
    N 90-00-00 W 132
    """
  stdout = """
    Basis of bearings: none stated
    Perimeter: 1,848.00 ft in 8 calls
    Misclosure: none; the calls close exactly
    Area: 87,120.00 sq ft (2.0000 acres); unreliable, since the calls go around some land twice or backward

    """
  expect_reported(source, stdout)
}

test "a slight overshoot is only a misclosure" with scenarios {
  source = """
    N 0-00-00 E 200
    N 90-00-00 E 150
    S 0-00-00 E 199.95
    N 90-00-00 W 150.12
    """
  stdout = """
    Basis of bearings: none stated
    Perimeter: 700.07 ft in 4 calls
    Misclosure: 0.13 ft (1 in 5,385); S 67°22'48" E back to the beginning
    Area: 29,992.50 sq ft (0.6885 acres); assumes a straight line across the gap

    """
  expect_reported(source, stdout)
}

test "a lot that begins near a corner is reported as usual" with scenarios {
  stdout = """
    Basis of bearings: none stated
    Perimeter: 1,000.00 ft in 5 calls
    Misclosure: none; the calls close exactly
    Area: 40,000.00 sq ft (0.9183 acres)

    """
  expect_reported(parcels.front_lot, stdout)
}

test "a basis that wraps on the plat is one line of the report" with scenarios {
  name = "ЗЕМЕЛЬНЫЙ УЧАСТОК ЖИЛИЩНОГО ФОНДА МОСКОВСКОЙ ОБЛАСТИ"
  stdout = """
    Basis of bearings: {name}; N 01°00'00" E true is the deed's north
    Perimeter: 400.00 ft in 4 calls
    Misclosure: none; the calls close exactly
    Area: 10,000.00 sq ft (0.2296 acres)

    """
  expect_reported("title: ДОМОВЛАДЕНИЕ ШИШКИНА\nbasis: N 1 0 0 E, {name}\n{square}", stdout)
}

test "a deed's own words can't control the terminal" with scenarios {
  with_tool(() => {
    result = run_command("- out.svg", input: "basis: N 1 0 0 E, \u{1b}[8m\n{lot}")
    expect result.exit_code == 0 and not result.stdout.contains("\u{1b}")
  })
}

const farm_report = """
  Basis of bearings: none stated
  Perimeter: 5,382.16 ft in 48 calls
  Misclosure: 0.0025 ft (1 in 2,167,457); S 61°32'45" W back to the beginning
  Area: 1,350,238.03 sq ft (30.9972 acres); assumes a straight line across the gap

  """

const branch_report = """
  Basis of bearings: magnetic north in 1902; N 04°30'00" W true is the deed's north
  Perimeter: 319.85 rd in 37 calls
  Misclosure: 0.13 rd (1 in 2,472); N 26°17'52" E back to the beginning
  Area: 5,976.07 sq rd (37.3504 acres); assumes a straight line across the gap

  """

test "a crowded plat has a line table, and its report doesn't" with scenarios {
  with_tool(() => {
    (source, stdout) = each((parcels.farm, farm_report), (parcels.branch, branch_report))
    write_file("creek.deed", source)
    expect run_command("creek.deed creek.svg") == CommandResult { stdout }
    expect read_file("creek.svg") is some(page) and page.contains(">Line table<")
  })
}

test "a street corner's curve leaves along the call before it" with scenarios {
  source = """
    N 0-00-00 E 100
    curve right, radius 25, arc 39.27
    N 90-00-00 E 75
    S 0-00-00 E 125
    N 90-00-00 W 100
    """
  stdout = """
    Basis of bearings: none stated
    Perimeter: 439.27 ft in 5 calls
    Misclosure: 0.000092 ft (1 in 4,783,506); N 90°00'00" W back to the beginning
    Area: 12,365.89 sq ft (0.2839 acres); assumes a straight line across the gap

    """
  expect_reported(source, stdout)
}

test "a lot on a cul-de-sac loses the land that its curve cuts off" with scenarios {
  source = """
    title: Lot 7, Elm Court
    N 36°52'12" W 110
    N 90°00'00" E 192
    S 36°52'12" W 110
    curve left, radius 50, arc 64.35, chord N 90°00'00" W 60
    """
  stdout = """
    Basis of bearings: none stated
    Perimeter: 476.35 ft in 4 calls
    Misclosure: 0.00031 ft (1 in 1,515,064); N 90°00'00" E back to the beginning
    Area: 10,679.22 sq ft (0.2452 acres); assumes a straight line across the gap

    """
  expect_reported(source, stdout)
}

test "two half circles close exactly" with scenarios {
  source = """
    curve right, radius 50, chord N 30 0 0 E 100
    curve right, radius 50, chord S 30 0 0 W 100
    """
  stdout = """
    Basis of bearings: none stated
    Perimeter: 314.16 ft in 2 calls
    Misclosure: none; the calls close exactly
    Area: 7,853.98 sq ft (0.1803 acres)

    """
  expect_reported(source, stdout)
}

test "a curve with no chord leaves the way that another curve ends" with scenarios {
  source = """
    unit: meters
    basis: N 3-30-00 W, magnetic north in 1931
    N 12-15-00 E 64.2
    curve right, radius 120, chord S 80-30-00 E 71.125
    curve left, radius 85.5, arc 52.4
    S 5-40-10 W 58.75
    N 83-04-00 W 129.84
    """
  stdout = """
    Basis of bearings: magnetic north in 1931; N 03°30'00" W true is the deed's north
    Perimeter: 377.40 m in 5 calls
    Misclosure: 0.021 m (1 in 18,295); N 00°20'53" E back to the beginning
    Area: 7,857.41 sq m (0.7857 hectares); assumes a straight line across the gap

    """
  expect_reported(source, stdout)
}

test "a closure that can't be judged exactly is never called none" with scenarios {
  source = """
    N 0-00-00 E 100
    curve right, radius 30, arc 94.25
    S 0-00-00 E 100
    curve right, radius 30, arc 94.25
    """
  stdout = """
    Basis of bearings: none stated
    Perimeter: 388.50 ft in 4 calls
    Misclosure: less than 1 in 1,000,000,000
    Area: 8,827.57 sq ft (0.2027 acres); assumes a straight line across the gap

    """
  expect_reported(source, stdout)
}

test "a curve whose figures disagree is reported, and its chord governs" with scenarios {
  source = """
    N 0-00-00 E 200
    curve right, radius 50, arc 294.81, chord N 90-00-00 E 60
    S 0-00-00 E 200
    N 90-00-00 W 60
    """
  stdout = """
    Basis of bearings: none stated
    Perimeter: 754.81 ft in 4 calls
    Misclosure: none; the calls close exactly
    Area: 19,445.23 sq ft (0.4464 acres)
    Curve check: call 2 has a chord of 60.00 ft, but its radius and arc give 19.23 ft

    """
  expect_reported(source, stdout)
}

test "a curve that turns the wrong way crosses a call" with scenarios {
  source = """
    N 0-00-00 E 20
    curve left, radius 60, chord N 90-00-00 E 100
    S 0-00-00 E 20
    N 90-00-00 W 100
    """
  stdout = """
    Basis of bearings: none stated
    Perimeter: 258.21 ft in 4 calls
    Misclosure: none; the calls close exactly
    Area: 111.91 sq ft (0.0026 acres); unreliable, since call 4 crosses call 2

    """
  expect_reported(source, stdout)
}

test "the README's first example gives its report" with scenarios {
  stdout = """
    Basis of bearings: magnetic north in 1887; N 07°15'00" W true is the deed's north
    Perimeter: 2,147.20 ft in 9 calls
    Misclosure: 0.37 ft (1 in 5,798); N 61°03'56" W back to the beginning
    Area: 322,821.38 sq ft (7.4110 acres); assumes a straight line across the gap

    """
  expect_reported(parcels.mill_tract, stdout)
}

test "the README's curved example gives its report" with scenarios {
  stdout = """
    Basis of bearings: none stated
    Perimeter: 458.49 ft in 5 calls
    Misclosure: 0.0033 ft (1 in 139,403); S 89°23'07" E back to the beginning
    Area: 10,589.67 sq ft (0.2431 acres); assumes a straight line across the gap

    """
  expect_reported(parcels.elm_court, stdout)
}
