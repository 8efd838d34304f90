// Finds out which file a path leads to.
import file_details
import io
import system
import unix { Metadata }

// The same for every name of a file, whether by a symbolic link, a hard link or a bind mount.
pub data FileId { device: Int, inode: Int }

// A regular file. Its path is absolute and has no symbolic links.
pub data File { path: Text, id: FileId }

pub fn file_name(path: Str) -> Str { path.cut_last('/').1 else path }

// Paths come from the owner table and from /proc, and may rightly be anywhere.
pub fn anywhere(path: Str) -> Path { system.any_path(path) }

// These lead to a different file in each process.
const per_process: List<Text> = ["/dev/std", "/dev/fd/", "/proc/self/", "/proc/thread-self/"]

// Turns a path that another process uses from `folder` into one that we can use. The folder mustn't
// be a link in /proc, since the runtime refuses a .. after one.
pub fn path_from(folder: Text?, path: Str) -> Text? {
  whole = if path.starts_with("/") { "{path}" } else { "{try folder}/{path}" }
  if per_process.any(start => whole.starts_with(start)) { none } else { whole }
}

pub fn metadata(path: Str, follow: Bool) -> Metadata? {
  file_details.metadata(anywhere(path), follow) catch io.Error { reason: :invalid, .. } {
    none  // A loop of links leads to no file.
  }
}

// Returns none unless it's a regular file.
pub fn id_of(found: Metadata) -> FileId? {
  if found.kind is :file { FileId { device: found.device, inode: found.inode } } else { none }
}

// Returns none unless `path` is a regular file or, with `follow`, a link that leads to one.
pub fn identify(path: Str, follow: Bool = true) -> FileId? { id_of(try metadata(path, follow)) }

pub fn is_executable(path: Str) -> Bool {
  metadata(path, follow: true) is some(found) and found.kind is :file and (found.mode & 0o111) != 0
}

// The kernel follows no more links than this.
const max_links = 40

// Returns the name at which a chain of symbolic links ends, even if no file is there yet.
pub fn final_name(link: Str) -> Text {
  var path = "{link}"
  for _ in 0..max_links {
    bytes = file_details.link_target(anywhere(path)) catch io.Error {
      reason: :missing | :not_folder | :invalid | :denied,
      ..,
    } {
      break
    }

    target = system.decode_file_name(bytes)
    path = if target.starts_with("/") { target } else { "{path.cut_last('/').0}/{target}" }
  }

  file_name(path)
}

// The kernel knows a program's format by this many bytes.
const header_bytes = 256

pub fn read_header(path: Str) -> List<u8> {
  file = io.open(anywhere(path))
  file.read_exact(0, min(file.size(), header_bytes)) else fail file.error(:changed)
}

// Returns none unless `path` leads to a regular file that still has a name.
pub fn resolve(path: Str) -> File? {
  id = try identify(path)
  real = io.real_path(anywhere(path)) catch io.Error { reason: :missing, .. } { return none }

  // A descriptor's link in /proc may have turned to another file between those two calls, and may
  // even have turned back since.
  if identify(real) == id { File { path: real, id } } else { none }
}

// Returns none if the folder isn't there, or is out of our reach.
pub fn real_folder(path: Str) -> Text? {
  folder = anywhere(path)
  io.real_path(folder) catch io.Error { reason: :missing | :not_folder | :invalid | :denied, .. } {
    return none
  }
}

// Returns the path that a File would have if it were put here, whatever is here now.
pub fn place_of(path: Str) -> Text {
  var above = path
  while above.cut_last('/') is (folder, some(_)) {
    if real_folder("{folder}/") is some(real) { return real.trim_suffix("/") + path[folder.size..] }
    above = folder
  }

  path
}

// A file that can't be looked at is taken to be still there.
pub fn still_leads_to(path: Str, id: FileId) -> Bool {
  (identify(path) == id) catch _ { true }
}
