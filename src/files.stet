// Finds out which file a path leads to.
import file_details
import io
import system

// The same for every name of a file, whether by a symbolic link, a hard link or a bind mount.
pub data FileId { device: Int, inode: Int }

// A regular file. Its path is absolute and has no symbolic links.
pub data File { path: Text, id: FileId }

// Paths come from the owner table and from /proc, and may rightly be anywhere.
pub fn anywhere(path: Str) -> Path { system.any_path(path) }

// Returns none unless `path` is a regular file or, with `follow`, a link that leads to one.
pub fn identify(path: Str, follow: Bool = true) -> FileId? {
  found = try (file_details.metadata(
    anywhere(path),
    follow,
  ) catch io.Error { reason: :invalid, .. } {
    return none  // A loop of links leads to no file.
  })

  if found.kind is :file { FileId { device: found.device, inode: found.inode } } else { none }
}

// Returns none unless `path` leads to a regular file that still has a name.
pub fn resolve(path: Str) -> File? {
  id = try identify(path)
  real = io.real_path(anywhere(path)) catch io.Error { reason: :missing, .. } { return none }

  // A descriptor's link in /proc may have turned to another file between those two calls, and may
  // even have turned back since.
  if identify(real) == id { File { path: real, id } } else { none }
}
