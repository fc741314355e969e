// plat [--row] DEED SVG
//
// Reads a parsed description, saves its plat, and prints its misclosure and its area.
import cli
import io
import printf
import system
import unix { Stderr }
import ./deed
import ./links
import ./plat
import ./report { Finding }
import ./row
import ./traverse

// Draws a deed's plat, and reports its misclosure and area.
// To add a deed to a spreadsheet: plat --row 1952.deed 1952.svg >> chain.tsv
data Options {
  deed: cli.FileOrDash,  // the parsed description, or - for standard input
  svg: cli.File,         // where to save the plat
  row: Bool,             // print one row of tab-separated fields in place of the report
}

Options is cli.Cli { deed as "DEED", svg as "SVG" }

// The ways that a run can fail, with any details for the user.
type Failure =
  | bad_deed(Text)
  | would_overwrite
  | read_failed(Text)
  | write_failed(Text)
  | report_lost

fn run(options: Options) {
  // A run that succeeds has saved the plat of the deed that it read, which no option changes. It
  // has printed its row, or else its misclosure and every other finding. Standard error has to
  // have taken what it was sent. For standard output, the runtime sees to that.
  claim if succeeds {
    any deed.read(_) returned description {
      walked = traverse.walk(description)
      findings = report.findings(description, walked)
      stated = if options.row {
        row.line(description, walked, findings)
      } else {
        "Misclosure: {printf.replace_control_chars(findings[2].text())}"
      }

      any save(_, page) returned _ { page == plat.draw(description, walked, findings) }
        and (any Console.print(line) returned _ { line == stated }
          or any Stderr.write(bytes) returned :done { bytes == "{stated}\n".bytes })
        and (options.row or any print_findings(printed, _) returned _ { printed == findings })
    }
  }

  // The report keeps to standard output, unless the plat has taken that.
  claim before Stderr.write(_) { is_stdout returned true }
  claim before Console.print(_) { is_stdout returned false }

  // A row is all that's printed, and only once the plat is saved.
  claim before Console.print(_) { save returned _ }
  claim before Stderr.write(_) { save returned _ }
  claim if options.row { Console.print.calls.size + Stderr.write.calls.size <= 1 }

  input = io.reader_or_stdin(options.deed.path()).read_all() catch e {
    fail Failure.read_failed("{e}")
  }

  source = input.utf8() else fail Failure.bad_deed("the description isn't UTF-8 text")
  description = deed.read(source) catch e { fail Failure.bad_deed("{e}") }

  walked = traverse.walk(description)
  findings = report.findings(description, walked)

  // These have to be asked first, since saving replaces the file. If both streams go to that file,
  // the report has nowhere left to go.
  target = options.svg.path()
  takes_stdout = is_stdout(target)
  takes_both = takes_stdout and is_stderr(target) and (replaces_file(target) catch _ { false })
  save(target, plat.draw(description, walked, findings))
  if takes_both { fail Failure.report_lost }
  if options.row {
    print_line(row.line(description, walked, findings), takes_stdout)
  } else {
    print_findings(findings, takes_stdout)
  }
}

fn save(target: Path, page: Str) {
  claim before io.save_or_print(_, _) {
    replaces_file(target) returned false or is_empty_or_plat(target) returned true
  }

  claim if succeeds {
    last name_to_save(target) returned name and io.save_or_print(out: some(name)) returned _
  }

  {
    if is_protected(target) { fail Failure.would_overwrite }
    io.save_or_print(name_to_save(target), add => add(page))
  } catch io.Error(e) {
    fail Failure.write_failed("the plat wasn't saved: {e}")
  }
}

// Whether a path names an ordinary file. A standard stream isn't one, even if it goes to a file.
fn replaces_file(path: Path) -> Bool {
  if io.stat(path)?.kind is not some(:file) { return false }
  not (is_open_as_stream(path) and links.is_standard_stream(links.follow(path)))
}

// The library writes to a stream through any link to the same file, so that needs its own name.
fn name_to_save(path: Path) -> Path {
  if is_open_as_stream(path) and replaces_file(path) { links.follow(path) } else { path }
}

fn is_protected(path: Path) -> Bool { replaces_file(path) and not is_empty_or_plat(path) }

fn is_empty_or_plat(path: Path) -> Bool {
  claim never uses files except [files.read]
  claim every contents: List<u8> {
    if succeeds and io.holds(path.display(), contents) {
      result == (contents.is_empty() or contents.starts_with("<svg"))
    }
  }

  var start: [u8; 4] = [0; 4]
  size = io.open(path).read_at(0, edit start)
  size == 0 or start[..size] == "<svg"
}

// A path that can't be looked at is left for `save` to report.
fn is_stdout(path: Path) -> Bool {
  io.is_same_file(path, "/dev/stdout") catch _ { false }
}

fn is_stderr(path: Path) -> Bool {
  io.is_same_file(path, "/dev/stderr") catch _ { false }
}

fn is_open_as_stream(path: Path) -> Bool { is_stdout(path) or is_stderr(path) }

fn print_findings(findings: [Finding], to_stderr: Bool) {
  claim if succeeds {
    every finding in findings {
      stated = "{finding.heading}: {printf.replace_control_chars(finding.text())}"
      any Console.print(line) returned _ { line == stated }
        or any Stderr.write(bytes) returned :done { bytes == "{stated}\n".bytes }
    }
  }

  for finding in findings {
    print_line("{finding.heading}: {printf.replace_control_chars(finding.text())}", to_stderr)
  }
}

fn print_line(line: Str, to_stderr: Bool) {
  if not to_stderr { return Console.print(line) }
  if Stderr.write("{line}\n") is not :done { fail Failure.report_lost }
}

fn main() -> u8 {
  options = cli.read<Options>("plat") catch e { return cli.report(e) }
  run(options) catch failure {
    (exit_code, message): (u8, Str) = match failure {
      :bad_deed(words) => (1, words)
      :would_overwrite => (2, "won't overwrite a file that isn't empty or an old plat")
      :read_failed(words) => (2, words)
      :write_failed(words) => (3, words)
      // It was bound for standard error, so a message would be lost too.
      :report_lost => return 101
    }

    // A file that's protected from the plat is protected from this message too.
    target = options.svg.path()
    if is_stderr(target) and (is_protected(target) catch _ { true }) { return exit_code }
    return io.report(exit_code, "plat: {system.unquoted_line(message)}")
  }

  0
}
