// What several modules' tests share.
import file_details
import io
import ./files { File }

pub fn file_at(path: Str) -> File { files.resolve(path) else panic("no file at {path}") }

// Installs one library with a linked folder, a symbolic link and a hard link.
pub fn install_library() {
  io.make_folders("/usr/lib")
  io.save("/usr/lib/libz.so.1", "code")
  file_details.make_symlink("usr/lib", "/lib")
  file_details.make_symlink("libz.so.1", "/usr/lib/libz.so")
  file_details.make_hard_link("/usr/lib/libz.so.1", "/usr/lib/hard.so")
}
