// Which files the maintainer has named as her software, and which as her harness.
import io
import ./files { File, FileId }
import ./owners { Row }

pub type Side = software | harness

pub type Scope {
  // These go by path, since the commands may build a file again, or give its inode to another.
  named_files: Map<Text, Side> = Map(),
  folders: Map<Text, Side> = Map(),  // Each is a real path that ends with a slash.
  packaged: Set<Text> = Set(),
  // A hard link to one of those is known by its identity, while the file is still in this place.
  packaged_ids: Map<FileId, Text> = Map(),
}

pub fn Scope.new() -> Scope { Scope {} }

// Adds a file, or all that's in a folder.
pub fn Scope.add_path(edit self, side: Side, path: Path) {
  real = io.real_path(path)
  if files.identify(real) is not none {
    @add_file(side, real)
  } else {
    @folders["{real.trim_suffix("/")}/"] = side
  }
}

pub fn Scope.add_file(edit self, side: Side, real_path: Str) { @named_files[real_path] = side }

// Adds a package's files to the software. That leaves out its links, which may lead to another
// package's program.
pub fn Scope.add_package(edit self, package: Str, rows: [Row]) {
  for row in rows {
    if not row.packages.has(package) { continue }
    place = files.place_of(row.path)
    @packaged.add(place)
    id = files.identify(row.path, follow: false) catch io.Error { reason: :denied, .. } { continue }
    if id is some(found) { @packaged_ids[found] = place }
  }
}

// Checks that none of these files only has the inode of a packaged file that has since gone.
pub fn Scope.forget_replaced(edit self, used: [File]) {
  for file in used {
    place = @packaged_ids.get(file.id) else continue
    if place != file.path and not files.still_leads_to(place, file.id) {
      _ = @packaged_ids.swap_remove(file.id)
    }
  }
}

// The closest name decides: the file's own, then each folder above it, and last its package.
pub fn Scope.side_of(self, file: File) -> Side? {
  if @named_files.get(file.path) is some(side) { return side }
  var above: Str = file.path
  while above.cut_last('/') is (folder, some(_)) {
    if @folders.get(file.path[..folder.size + 1]) is some(side) { return side }
    above = folder
  }

  if @packaged.has(file.path) or @packaged_ids.has(file.id) { :software } else { none }
}
