// plat [--row] DEED SVG
//
// Reads a parsed description, saves its plat, and prints its misclosure and its area.
import cli
import io
import printf
import system
import unix { Stderr }
import ./deed
import ./outlet { Outlet }
import ./plat
import ./report { Finding, Report }
import ./row
import ./target { SaveFailure }
import ./traverse

// Draws a deed's plat, and reports its misclosure and area.
// To add a deed to a spreadsheet: plat --row 1952.deed 1952.svg >> chain.tsv
data Options {
  deed: cli.FileOrDash,  // the parsed description, or - for standard input
  svg: cli.File,         // where to save the plat
  row: Bool,             // print one row of tab-separated fields in place of the report
}

Options is cli.Cli { deed as "DEED", svg as "SVG" }

// The ways that a description can fail to be read, with the details for the user.
type ReadFailure = unreadable(Text) | invalid(Text)

fn run(options: Options) {
  // A run that succeeds has saved the plat of the deed that it read, which no option changes. It
  // has printed its row, or else its misclosure and every other finding. Standard error has to
  // have taken what it was sent. For standard output, the runtime sees to that.
  claim if succeeds {
    any deed.read(_) returned description {
      walked = traverse.walk(description)
      reported = Report.of(description, walked)
      findings = reported.findings()
      stated = if options.row {
        row.line(description, walked, reported)
      } else {
        printf.replace_control_chars(reported.misclosure.line())
      }

      any target.save(_, page) returned _ { page == plat.draw(description, walked, findings) }
        and (any Console.print(line) returned _ { line == stated }
          or any Stderr.write(bytes) returned :done { bytes == "{stated}\n".bytes })
        and (options.row or any print_findings(printed, _) returned _ { printed == findings })
    }
  }

  // Nothing is printed until the plat is saved, and then only where that has left room for it.
  claim before Console.print(_) { target.save returned :stdout }
  claim before Stderr.write(_) { target.save returned :stderr }

  // A row is all that's printed.
  claim if options.row { Console.print.calls.size + Stderr.write.calls.size <= 1 }

  input = io.reader_or_stdin(options.deed.path()).read_all() catch e {
    fail ReadFailure.unreadable("{e}")
  }

  source = input.utf8() else fail ReadFailure.invalid("the description isn't UTF-8 text")
  description = deed.read(source) catch e { fail ReadFailure.invalid("{e}") }

  walked = traverse.walk(description)
  reported = Report.of(description, walked)
  findings = reported.findings()

  out = target.save(options.svg.path(), plat.draw(description, walked, findings))
  if options.row {
    out.print(row.line(description, walked, reported))
  } else {
    print_findings(findings, out)
  }
}

fn print_findings(findings: [Finding], out: Outlet) {
  claim if succeeds {
    every finding in findings {
      stated = printf.replace_control_chars(finding.line())
      any Console.print(line) returned _ { line == stated }
        or any Stderr.write(bytes) returned :done { bytes == "{stated}\n".bytes }
    }
  }

  for finding in findings { out.print(printf.replace_control_chars(finding.line())) }
}

fn main() -> u8 {
  options = cli.read<Options>("plat") catch e { return cli.report(e) }
  run(options) catch failure {
    (exit_code, message): (u8, Text) = match failure {
      ReadFailure(:invalid(words)) => (1, words)
      ReadFailure(:unreadable(words)) => (2, words)
      SaveFailure(:would_overwrite) => (2, "won't overwrite a file that isn't empty or an old plat")
      SaveFailure(:write_failed(error)) => (3, "the plat wasn't saved: {error}")
      // It was bound for standard error, so a message would be lost too.
      outlet.Lost(_) => return 101
    }

    if not target.allows_message(options.svg.path()) { return exit_code }
    return io.report(exit_code, "plat: {system.unquoted_line(message)}")
  }

  0
}
