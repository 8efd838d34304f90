// Which files the maintainer has named as her software, and which as her harness.
import io
import ./files { File, FileId }
import ./owner_rows { Row }
import ./statuses

pub type Side = software | harness

pub type Scope {
  // These go by path, since the commands may build a file again, or give its inode to another.
  named_files: Map<Text, Side> = Map(),
  folders: Map<Text, Side> = Map(),  // Each is a real path that ends with a slash.
  packaged: Set<Text> = Set(),
  // A hard link to one of those is known by its identity, while the file is still in this place.
  packaged_ids: Map<FileId, Text> = Map(),
}

pub fn Scope.new() -> Scope { Scope {} }

// Adds a file, or all that's in a folder.
pub fn Scope.add_path(edit self, side: Side, path: Path) {
  real = io.real_path(path)
  if files.identify(real) is not none {
    @add_file(side, real)
  } else {
    @folders["{real.trim_suffix("/")}/"] = side
  }
}

pub fn Scope.add_file(edit self, side: Side, real_path: Str) { @named_files[real_path] = side }

// Adds a package's files to the software. That leaves out its links, which may lead to another
// package's program.
pub fn Scope.add_package(edit self, package: Str, rows: [Row]) {
  for row in rows {
    if not row.packages.has(package) { continue }
    place = files.place_of(row.path)
    @packaged.add(place)
    id = files.identify(row.path, follow: false) catch io.Error { reason: :denied, .. } { continue }
    if id is some(found) { @packaged_ids[found] = place }
  }
}

// Checks that none of these files only has the inode of a packaged file that has since gone.
pub fn Scope.forget_replaced(edit self, used: [File]) {
  for file in used {
    place = @packaged_ids.get(file.id) else continue
    if place != file.path and not files.still_leads_to(place, file.id) {
      _ = @packaged_ids.swap_remove(file.id)
    }
  }
}

pub fn Scope.side_of(self, file: File) -> Side? {
  if @side_of_path(file.path) is some(side) { return side }
  if @packaged_ids.has(file.id) { :software } else { none }
}

// The closest name decides: the file's own, then each folder above it, and last its package.
fn Scope.side_of_path(self, path: Str) -> Side? {
  if @named_files.get(path) is some(side) { return side }
  var above = path
  while above.cut_last('/') is (folder, some(_)) {
    if @folders.get(path[..folder.size + 1]) is some(side) { return side }
    above = folder
  }

  if @packaged.has(path) { :software } else { none }
}

// Returns those of these process names that a file of the software would give. A process that hides
// its files can only be known by its name.
pub fn Scope.software_among(self, names: [Text]) -> List<Text> {
  if names.is_empty() { return [] }
  var paths = @named_files.keys() + @packaged.keys()
  for folder, side in @folders {
    if side is :harness or files.real_folder(folder) is none { continue }

    // What this user can't list is passed over.
    entries = io.walk(files.anywhere(folder), _ => true, on_failure: (_, _) => {})
    for entry in entries {
      if entry.stat.kind is not :folder { paths.push(folder + entry.name) }
    }
  }

  paths.retain(path => @side_of_path(path) == :software)
  names.filter(name => paths.any(path => statuses.is_named_after(name, path)))
}
