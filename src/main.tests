// These tests run the real main on a simulated machine. So do those in main_report.tests,
// main_row.tests and main_saving.tests.
import server/scenarios { CommandResult, read_file, run_command, write_file }
import ./drawing

pub const lot = "N 0 0 0 E 100\nN 90 0 0 E 100\nS 0 0 0 E 96\nN 90 0 0 W 97\n"

pub const lot_report = """
  Basis of bearings: none stated
  Perimeter: 393.00 ft in 4 calls
  Misclosure: 5.00 ft (1 in 79); S 36°52'12" W back to the beginning
  Area: 9,606.00 sq ft (0.2205 acres); assumes a straight line across the gap

  """

pub fn with_tool(scene: fn()) {
  scenarios.run(main, autostart: false, files: [("lot", lot)], scene)
}

test "a deed is drawn and reported from a file or from standard input" with scenarios {
  with_tool(() => {
    expect run_command("lot out.svg") == CommandResult { stdout: lot_report }
    expect run_command("- out.svg", input: lot) == CommandResult { stdout: lot_report }
    expect read_file("out.svg") is some(page) and page.starts_with("<svg ")
    expect read_file("out.svg") == drawing.drawn(deed.read(lot))
  })
}

test "a bad description exits with 1, and a missing one with 2" with scenarios {
  with_tool(() => {
    expect run_command("- out.svg", input: "{lot}unit: yards") == CommandResult {
      exit_code: 1,
      stderr: "plat: line 5: expected feet, meters, chains, rods or links\n",
    }

    write_file("latin1", [u8(0xb0)])
    expect run_command("latin1 out.svg")
      == CommandResult { exit_code: 1, stderr: "plat: the description isn't UTF-8 text\n" }
    expect run_command("x out.svg")
      == CommandResult { exit_code: 2, stderr: "plat: \"x\": no such file or folder\n" }
    expect read_file("out.svg") is none
  })
}

test "a second unit exits with 1, even if it's the same" with scenarios {
  input = "unit: rods\nN 0-00-00 E 100\nS 60-00-00 E 100\nS 60-00-00 W 100\nunit: rods\n"
  with_tool(() => {
    expect run_command("- units.svg", input: input)
      == CommandResult { exit_code: 1, stderr: "plat: line 5: an earlier line already gave this\n" }
    expect read_file("units.svg") is none
  })
}

test "a curve that can't exist exits with 1, and says why" with scenarios {
  (input, line, word) = each(
    ("N 0 0 0 E 100\ncurve right, radius 50, chord N 90 0 0 E 100.01\n", "line 2", "diameter"),
    ("N 0 0 0 E 100\ncurve right, radius 50, arc 314.16\n", "line 2", "circle"),
    ("curve right, radius 50, arc 10\n", "line 1", "tangent"),
  )
  with_tool(() => {
    result = run_command("- x.svg", input: input)
    expect result.exit_code == 1 and result.stdout == "" and read_file("x.svg") is none
    expect result.stderr.contains(line) and result.stderr.contains(word)
  })
}
