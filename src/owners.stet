// The table of which packages own which files.
import io
import system
import ./files { FileId }
import ./packages { BadLine }

pub data Row { packages: List<Text>, path: Text }

// Reads lines such as `sed /bin/sed`, or `libc6:amd64, libc-bin: /etc` as dpkg prints them.
pub fn parse(contents: [u8]) -> List<Row> {
  var rows = List<Row>()
  for index, line in system.decode_file_name(contents).lines() {
    if line.is_blank() or line.starts_with("#") or is_diversion(line) { continue }
    rows.push(parse_row(line) else fail BadLine { line_number: index + 1, problem: :not_a_row })
  }

  rows
}

// dpkg mixes these remarks with its rows.
fn is_diversion(line: Str) -> Bool {
  line.starts_with("diversion by ") or line.starts_with("local diversion ")
}

fn parse_row(line: Str) -> Row? {
  (before, rest) = line.cut('/')
  if not (before.ends_with(" ") or before.ends_with("\t")) or line.has(0) { return none }
  names = try packages.parse_names(before)
  if names.is_empty() { return none }
  Row { packages: names, path: "/{try rest}" }
}

// Owners are kept by a file's identity, so the spelling of a path can't affect them.
pub type Owners {
  of_files: Map<FileId, List<Text>> = Map(),
  of_links: Map<FileId, List<Text>> = Map(),  // By the file that the link leads to.
}

// Looks up each row on the disk. Folders, and files that aren't installed, own nothing.
pub fn Owners.locate(rows: [Row]) -> Owners {
  var owners = Owners {}
  for row in rows {
    // What this user can't reach, the commands that she runs can't reach either.
    owners.add(row) catch io.Error { reason: :denied, .. } {}
  }

  owners
}

fn Owners.add(edit self, row: Row) {
  if files.identify(row.path, follow: false) is some(id) {
    for name in row.packages { @of_files.get_or_insert(id, []).push_unique(name) }
  } else if files.identify(row.path) is some(id) {
    for name in row.packages { @of_links.get_or_insert(id, []).push_unique(name) }
  }
}

// A package that ships a link to another's file, as a -dev package does, doesn't own that file. A
// link's package only stands in where the file has no owner.
pub fn Owners.of(self, id: FileId) -> List<Text> {
  @of_files.get(id) else @of_links.get(id) else []
}

pub fn Owners.is_empty(self) -> Bool { @of_files.is_empty() and @of_links.is_empty() }
