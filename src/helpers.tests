// What several modules' tests share.
import file_details
import io
import ./database
import ./files { File, FileId }
import ./findings { Evidence }
import ./needs { Needs }
import ./packages
import ./sightings { Sighting, User }

pub fn seen(user: User, path: Str, owners: [Text]) -> Evidence {
  file = File { path, id: FileId { device: 1, inode: 1 } }
  arguments: List<Text> = ["tool", "a b"]
  sighting = Sighting { user, use: :opened, file, pid: 7, arguments, command: "make check" }
  Evidence { sighting, owners }
}

// Takes the declared list's entries, and the text of dpkg's status file.
pub fn declaring(entries: [Text], status: Str = "", software: [Text] = []) -> Needs {
  declared = packages.parse_declared(entries.join(", "))
  Needs { declared, installed: database.parse(status), software }
}

pub fn file_at(path: Str) -> File { files.resolve(path) else panic("no file at {path}") }

// Installs one library with a linked folder, a symbolic link and a hard link.
pub fn install_library() {
  io.make_folders("/usr/lib")
  io.save("/usr/lib/libz.so.1", "code")
  file_details.make_symlink("usr/lib", "/lib")
  file_details.make_symlink("libz.so.1", "/usr/lib/libz.so")
  file_details.make_hard_link("/usr/lib/libz.so.1", "/usr/lib/hard.so")
}
