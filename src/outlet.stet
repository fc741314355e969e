// Where the report or the row is printed.
import unix { Stderr }

pub type Outlet = stdout | stderr | nowhere

// A line wasn't printed.
pub data Lost {}

// The runtime notices a loss on standard output, but not on standard error.
pub fn Outlet.print(self, line: Str) {
  match self {
    :stdout => Console.print(line)
    :stderr => if Stderr.write("{line}\n") is not :done { fail Lost {} }
    :nowhere => fail Lost {}
  }
}
