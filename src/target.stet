// The target is whatever the command line names for the plat. This module has the overwrite rule,
// and keeps the report and any message out of the target.
import io
import ./links
import ./outlet { Outlet }

// What happens to each kind of target.
type Kind =
  // A new name, a device, or a standard stream that's named as one. It takes the plat unchecked,
  // even if the shell has pointed the stream at a file.
  | unchecked
  // An ordinary file that's empty or an old plat. The plat replaces it, so whatever is then printed
  // to the old file is lost.
  | replaceable
  // Any other ordinary file. It's left as it was, and not even a message is added to it.
  | protected
  // Something that can't be looked at. It may be protected, so it's left alone in the same way.
  | unknown(io.Error)

pub type SaveFailure = would_overwrite | write_failed(io.Error)

// Saves the plat, and returns where its report or row has to go.
pub fn save(path: Path, page: Str) -> Outlet {
  claim before io.save_or_print(_, _) {
    is_ordinary_file(path) returned false or is_empty_or_plat(path) returned true
  }

  claim if succeeds {
    io.save_or_print(out: some(path)) returned _ or any links.follow(link) returned name {
      identical(link, path) and io.save_or_print(out: some(name)) returned _
    }
  }

  // The report keeps to standard output, unless the plat has taken that.
  claim if succeeds {
    if result is :stdout { is_stdout(path) returned false } else { is_stdout(path) returned true }
  }

  // These have to be asked first, since saving replaces the file.
  (on_stdout, on_stderr) = (is_stdout(path), is_stderr(path))
  {
    match kind_of(path) {
      :unchecked => {
        io.save_or_print(path, add => add(page))
        if on_stdout { Outlet.stderr } else { :stdout }
      }
      :replaceable => {
        // The library would take a link to an open file for the stream, and add to the file.
        name = if on_stdout or on_stderr { links.follow(path) } else { path }
        io.save_or_print(name, add => add(page))
        if not on_stdout { :stdout } else if not on_stderr { :stderr } else { :nowhere }
      }
      :protected => fail SaveFailure.would_overwrite
      :unknown(error) => fail error
    }
  } catch io.Error(error) {
    fail SaveFailure.write_failed(error)
  }
}

// Whether a run that has failed may say so on standard error.
pub fn allows_message(path: Path) -> Bool {
  not is_stderr(path) or match kind_of(path) {
    :unchecked | :replaceable => true
    :protected | :unknown(_) => false
  }
}

fn kind_of(path: Path) -> Kind {
  {
    if not is_ordinary_file(path) { return :unchecked }
    if is_empty_or_plat(path) { Kind.replaceable } else { :protected }
  } catch error {
    :unknown(error)
  }
}

// A standard stream isn't one, even if it goes to a file.
fn is_ordinary_file(path: Path) -> Bool {
  if io.stat(path)?.kind is not some(:file) { return false }
  not ((is_stdout(path) or is_stderr(path)) and links.is_standard_stream(links.follow(path)))
}

fn is_empty_or_plat(path: Path) -> Bool {
  claim never uses files except [files.read]
  claim every contents: List<u8> {
    if succeeds and io.holds(path.display(), contents) {
      result == (contents.is_empty() or contents.starts_with("<svg"))
    }
  }

  var start: [u8; 4] = [0; 4]
  size = io.open(path).read_at(0, edit start)
  size == 0 or start[..size] == "<svg"
}

// Whether the shell has opened the target as this stream, under any name. A path that can't be
// looked at isn't a stream, and `kind_of` is left to find the error.
fn is_stdout(path: Path) -> Bool {
  io.is_same_file(path, "/dev/stdout") catch _ { false }
}

fn is_stderr(path: Path) -> Bool {
  io.is_same_file(path, "/dev/stderr") catch _ { false }
}
