// Which files the command replaces, and which it keeps. test/names.sh tries links and redirections.
import server/scenarios { CommandResult, read_file, run_command, write_file }
import ./bearing
import ./deed
import ./drawing
import ./main { lot, lot_report, with_tool }
import ./parcels { square }

test "the description is never overwritten" with scenarios {
  with_tool(() => {
    expect run_command("lot ./lot") == CommandResult {
      exit_code: 2,
      stderr: "plat: won't overwrite a file that isn't empty or an old plat\n",
    }

    expect read_file("lot") == lot
  })
}

test "a description that comes by standard input isn't overwritten" with scenarios {
  with_tool(() => {
    expect run_command("- lot", input: lot).exit_code == 2
    expect read_file("lot") == lot
  })
}

test "no description is overwritten, wherever the calls come from" (seed: Int) with scenarios {
  kept = parcels.irregular(seed)
    .map(
      call => "{bearing.text(parcels.course_of(call).bearing)} {parcels.course_of(call).distance}\n"
    )
    .join("")
  with_tool(() => {
    write_file("kept", kept)
    result = run_command("{each("kept", "./kept", "lot", "-")} kept", input: each(kept, lot))
    expect result.exit_code == 2 and result.stdout == ""
    expect read_file("kept") == kept
  })
}

test "a half-typed description and a file of notes aren't overwritten" with scenarios {
  half_typed = "title: Half typed\nN 0 0 0 E 660\nN 90 0 0 E 1,320.0O\n"
  notes = "Ask the county for Deed Book 41.\nThe old plat began <svg and was lost.\n"
  with_tool(() => {
    (source, kept) = each(("a.deed", half_typed), ("-", notes))
    write_file("a.deed", square)
    write_file("b.deed", kept)
    result = run_command("{source} b.deed", input: square)
    expect result.exit_code == 2 and result.stdout == "" and result.stderr.contains("overwrite")
    expect read_file("b.deed") == kept

    write_file("b.deed", half_typed)
    again = run_command("b.deed b.svg")
    expect again.exit_code == 1 and again.stdout == "" and again.stderr.contains("line 3")
  })
}

test "a file is replaced just if it's empty or begins with <svg" (rest: List<u8>) with scenarios {
  start = each("", "<sv", "<svg", "<SVG", " <svg", "\u{feff}<svg", "<?xml?>\n<svg", lot)
  contents = concat([start, rest])
  with_tool(() => {
    write_file("out", contents)
    result = run_command("lot out")
    if contents.is_empty() or contents.starts_with("<svg") {
      expect result == CommandResult { stdout: lot_report }
      expect read_file("out") == drawing.drawn(deed.read(lot))
    } else {
      expect result.exit_code == 2 and result.stdout == "" and result.stderr.contains("overwrite")
      expect scenarios.read_file_bytes("out") == contents
    }
  })
}

test "an empty file is replaced, and then so is the plat" with scenarios {
  with_tool(() => {
    write_file("a.deed", square)
    write_file("empty.svg", "")
    expect run_command("a.deed empty.svg") == CommandResult {
      stdout: """
        Basis of bearings: none stated
        Perimeter: 400.00 ft in 4 calls
        Misclosure: none; the calls close exactly
        Area: 10,000.00 sq ft (0.2296 acres)

        """,
    }

    expect read_file("empty.svg") == drawing.drawn(deed.read(square))

    open = "N 0 0 0 E 30\nN 90 0 0 E 40\n"
    expect run_command("- empty.svg", input: open) == CommandResult {
      stdout: """
        Basis of bearings: none stated
        Perimeter: 70.00 ft in 2 calls
        Misclosure: 50.00 ft (1 in 1); S 53°07'48" W back to the beginning
        Area: 600.00 sq ft (0.0138 acres); assumes a straight line across the gap

        """,
    }

    expect read_file("empty.svg") == drawing.drawn(deed.read(open))
  })
}

test "a file that can't be read is kept, and exits with 3" with scenarios {
  with_tool(() => {
    contents = each("", "<svg/>", "notes")
    write_file("out.svg", contents)
    scenarios.main_host().edit_disk(disk => { disk.denied = ["out.svg"] })
    result = run_command("lot out.svg")
    expect result.exit_code == 3 and result.stdout == ""
    expect read_file("out.svg") == contents
  })
}

test "a plat that can't be saved exits with 3" with scenarios {
  with_tool(() => {
    result = run_command("lot missing/out.svg")
    expect result.exit_code == 3 and result.stderr.starts_with("plat: the plat wasn't saved: ")
  })
}
