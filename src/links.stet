// Where a symbolic link leads. A link to /dev/stdout and a link to the file that the shell has
// opened there both reach that file, so only the names on the way can tell them apart.
import file_details
import io
import system

// Follows links as far as a file's own name, or a descriptor's. The path has to lead to a file.
pub fn follow(path: Path) -> Path {
  claim never uses files except [io.stat_no_follow, io.is_same_file, file_details.link_target]

  var name = copy path
  while io.stat_no_follow(name)?.kind is some(:link) and not is_descriptor(name) {
    target = system.decode_file_name(file_details.link_target(name))
    name = system.any_path(
      if target.starts_with("/") { target } else { "{folder_of(name).display()}/{target}" }
    )
  }

  name
}

// Whether this is /dev/fd/1 or /dev/fd/2, however that folder is spelled.
pub fn is_standard_stream(name: Path) -> Bool {
  name.name() is some(last) and last.bytes is ['1' | '2'] and is_descriptor(name)
}

fn is_descriptor(name: Path) -> Bool { io.is_same_file(folder_of(name), "/dev/fd") }

fn folder_of(name: Path) -> Path { name.parent() else "." }
