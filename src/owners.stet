// The table of which packages own which files.
import io
import system
import ./files { File, FileId }
import ./packages { BadLine }
import ./scripts { file_name }

pub data Row { packages: List<Text>, path: Text }

// Reads lines such as `sed /bin/sed`, or `libc6:amd64, libc-bin: /etc` as dpkg prints them.
pub fn parse(contents: [u8]) -> List<Row> {
  lines = system.decode_file_name(contents).lines()
  var rows = List<Row>()
  diversions = parse_diversions(lines)
  for index, line in lines {
    if line.is_blank() or line.starts_with("#") or is_diversion(line) { continue }
    row = parse_row(line) else fail BadLine { line_number: index + 1, problem: :not_a_row }

    // The others keep the first path too, since they'd have it if they were installed alone.
    if diversions.get(row.path) is some(moved) {
      rows.push(Row {
        packages: row.packages.filter(name => moved.diverter != name),
        path: moved.to,
      })
    }

    rows.push(row)
  }

  rows
}

// dpkg mixes these remarks with its rows.
fn is_diversion(line: Str) -> Bool {
  line.starts_with("diversion by ") or line.starts_with("local diversion ")
}

// Every package but the diverter has its file installed at another path.
data Diversion { diverter: Text?, to: Text }

// Reads each pair of lines such as `diversion by a from: /x` and `diversion by a to: /y`.
fn parse_diversions(lines: [Str]) -> Map<Text, Diversion> {
  var by_path = Map<Text, Diversion>()
  for index, line in lines {
    if not is_diversion(line) { continue }
    (remark, some(path)) = line.cut_text(" from: ") else continue
    to = lines.get(index + 1)?.strip_prefix("{remark} to: ") else continue
    by_path[path] = Diversion { diverter: parse_diverter(remark), to }
  }

  by_path
}

fn parse_diverter(remark: Str) -> Text? {
  packages.bare_name(try remark.strip_prefix("diversion by "))
}

fn parse_row(line: Str) -> Row? {
  (before, rest) = line.cut('/')
  if not (before.ends_with(" ") or before.ends_with("\t")) or line.has(0) { return none }
  names = try packages.parse_names(before)
  if names.is_empty() { return none }
  Row { packages: names, path: "/{try rest}" }
}

data Entry { row: Row, first_id: FileId? }

// The rows, each with the file that it led to before any command ran.
pub type Table { entries: List<Entry> }

// What this user can't reach, the commands that she runs can't reach either.
fn reachable(path: Str, follow: Bool = true) -> FileId? {
  files.identify(path, follow) catch io.Error { reason: :denied, .. } { none }
}

pub fn Table.locate(rows: [Row]) -> Table {
  Table { entries: rows.map(row => Entry { first_id: reachable(row.path), row }) }
}

pub fn Table.has_installed_file(self) -> Bool { @entries.any(entry => entry.first_id is not none) }

// Finds the owners of the files that a command has just used. A row owns what was in its place, and
// any other name of the file that it has had all along. An identity alone isn't enough, since a
// command may have replaced the file, and the disk may have given its inode to another.
pub fn Table.owners_of(self, used: [File]) -> Owners {
  by_path = used.group_by(file => file.path)
  by_id = used.group_by(file => file.id)
  names = Set.of(used.map(file => "{file_name(file.path)}"))
  var owners = Owners {}
  for entry in @entries {
    path = entry.row.path
    same_id: [File] = if entry.first_id is some(id) and by_id.get(id) is some(found) {
      found
    } else {
      []
    }

    if same_id.is_empty() and not names.has(file_name(path)) { continue }

    target = link_target(path)
    var owned = same_id.filter(file => files.still_leads_to(path, file.id))
    if by_path.get(target?.path else files.place_of(path)) is some(placed) { owned.extend(placed) }
    edit lists = if target is none { owners.of_files } else { owners.of_links }
    for file in owned {
      for name in entry.row.packages { lists.get_or_insert(file, []).push_unique(name) }
    }
  }

  owners
}

// Returns none unless `path` is a symbolic link to a file.
fn link_target(path: Str) -> File? {
  if reachable(path, follow: false) is not none { return none }
  files.resolve(path) catch io.Error { reason: :denied, .. } { none }
}

pub type Owners {
  of_files: Map<File, List<Text>> = Map(),
  of_links: Map<File, List<Text>> = Map(),  // By the file that the link leads to.
}

// A package that ships a link to another's file, as a -dev package does, doesn't own that file. A
// link's package only stands in where the file has no owner.
pub fn Owners.of(self, file: File) -> List<Text> {
  @of_files.get(file) else @of_links.get(file) else []
}
