// The table of which packages own which files.
import io
import system
import unix { Metadata }
import ./files { File, FileId, file_name }
import ./packages { BadLine }
import ./sightings { Sighting }

pub data Row { packages: List<Text>, path: Text }

// Reads lines such as `sed /bin/sed`, or `libc6:amd64, libc-bin: /etc` as dpkg prints them.
pub fn parse(contents: [u8]) -> List<Row> {
  lines = system.decode_file_name(contents).lines()
  var rows = List<Row>()
  diversions = parse_diversions(lines)
  for index, line in lines {
    if line.is_blank() or line.starts_with("#") or is_diversion(line) { continue }
    row = parse_row(line) else fail BadLine { line_number: index + 1, problem: :not_a_row }

    // The others keep the first path too, since they'd have it if they were installed alone.
    if diversions.get(row.path) is some(moved) {
      rows.push(Row {
        packages: row.packages.filter(name => moved.diverter != name),
        path: moved.to,
      })
    }

    rows.push(row)
  }

  rows
}

// dpkg mixes these remarks with its rows.
fn is_diversion(line: Str) -> Bool {
  line.starts_with("diversion by ") or line.starts_with("local diversion ")
}

// Every package but the diverter has its file installed at another path.
data Diversion { diverter: Text?, to: Text }

// Reads each pair of lines such as `diversion by a from: /x` and `diversion by a to: /y`.
fn parse_diversions(lines: [Str]) -> Map<Text, Diversion> {
  var by_path = Map<Text, Diversion>()
  for index, line in lines {
    if not is_diversion(line) { continue }
    (remark, some(path)) = line.cut_text(" from: ") else continue
    to = lines.get(index + 1)?.strip_prefix("{remark} to: ") else continue
    by_path[path] = Diversion { diverter: parse_diverter(remark), to }
  }

  by_path
}

fn parse_diverter(remark: Str) -> Text? {
  packages.bare_name(try remark.strip_prefix("diversion by "))
}

fn parse_row(line: Str) -> Row? {
  (before, rest) = line.cut('/')
  if not (before.ends_with(" ") or before.ends_with("\t")) or line.has(0) { return none }
  names = try packages.parse_names(before)
  if names.is_empty() { return none }
  Row { packages: names, path: "/{try rest}" }
}

data Entry {
  row: Row,
  first_id: FileId? = none,  // What it led to before any command ran.
  file: File? = none,        // What it led to when it was last checked.
  is_link: Bool = false,
}

// The rows, and where they lead. The commands may change that at any time.
pub type Table {
  entries: List<Entry> = [],
  // These give the positions of the rows that may lead to a file, and some that no longer do.
  by_id: Map<FileId, List<Int>> = Map(),
  by_name: Map<Text, List<Int>> = Map(),
  missing: List<Int> = [],  // These led nowhere at the start, so a command may install them.
  sweeps: Int = 0,
  gained: Set<FileId> = Set(),  // The files that a row has come to lead to since the last sweep.
  // The rows that lost their files in this round, as they were.
  just_lost: Map<Int, Entry> = Map(),
}

// What this user can't reach, the commands that she runs can't reach either.
fn reachable(path: Str, follow: Bool) -> Metadata? {
  files.metadata(path, follow) catch io.Error { reason: :denied, .. } { none }
}

// A command may be changing the way there.
fn reachable_file(path: Str) -> File? {
  files.resolve(path) catch io.Error { reason: :denied | :not_folder | :invalid, .. } { none }
}

pub fn Table.locate(rows: [Row]) -> Table {
  var located = Table {}, real_folders = Map<Text, Text>()
  for at, row in rows {
    var entry = Entry { row }
    name = file_name(row.path)
    located.by_name.get_or_insert(name, []).push(at)
    match reachable(row.path, follow: false) {
      none => located.missing.push(at)
      some(found) if found.kind is :link => {
        located.by_name.get_or_insert(files.final_name(row.path), []).push(at)
        entry.file = reachable_file(row.path)
        entry.is_link = true
      }
      some(found) => if files.id_of(found) is some(id) {
        folder = row.path.trim_suffix(name)
        entry.file = File {
          id,
          path: real_folders.get_or_insert_by(folder, () => files.place_of(folder)) + name,
        }
      }
    }

    entry.first_id = entry.file?.id
    if entry.first_id is some(id) { located.by_id.get_or_insert(id, []).push(at) }
    located.entries.push(entry)
  }

  located
}

pub fn Table.has_installed_file(self) -> Bool { @entries.any(entry => entry.first_id is not none) }

// Brings a row up to date.
fn Table.check(edit self, at: Int) {
  edit entry = @entries[at]
  found = reachable(entry.row.path, follow: false)
  is_link = found?.kind == :link
  target = if is_link { reachable(entry.row.path, follow: true) } else { found }
  id = if target is some(there) { files.id_of(there) } else { none }

  // The first file is owned by its identity, so it doesn't matter whether it has moved.
  if id == entry.file?.id and id == entry.first_id and is_link == entry.is_link { return }
  file = if id is none { none } else { reachable_file(entry.row.path) }
  if file != entry.file {
    if file is none or file?.path == entry.file?.path { @just_lost[at] = entry }
    if file is some(new) {
      @by_id.get_or_insert(new.id, []).push_unique(at)
      @gained.add(new.id)
    }
  }

  entry.file = file
  entry.is_link = is_link
}

// To check every row would hold up the samples for too long.
const rows_per_sweep = 8

// Checks the next few rows, and the next few missing ones, since any may have become a link to a
// file of another name. Returns the files that have gained a row. This begins a round of samples.
pub fn Table.sweep(edit self) -> Set<FileId> {
  @just_lost.clear()
  var due = Set<Int>()
  for turn in @sweeps * rows_per_sweep..(@sweeps + 1) * rows_per_sweep {
    if not @entries.is_empty() { due.add(turn % @entries.size) }
    if not @missing.is_empty() { due.add(@missing[turn % @missing.size]) }
  }

  @sweeps += 1
  for at in due { @check(at) }
  replace(edit @gained, Set())
}

// A link's name is often the start of its file's, as libz.so is of libz.so.1.
fn likely_names(file: File) -> List<Text> {
  parts = file_name(file.path).split('.').list()
  List.filled_by(parts.size, last => parts[..last + 1].join("."))
}

// Checks the rows that are likely to lead to these files.
fn Table.check_rows_for(edit self, used: [File]) {
  known = Set.of(used.flat_map(file => @by_id.get(file.id) else []))
  for at in known { @check(at) }

  // Thousands of rows may have one name, so those are checked only for a file that needs an owner.
  var names = Set<Text>()
  for file in used {
    is_owned = @rows_of(file).any(entry => not entry.is_link)
    for name in likely_names(file) {
      rows = @by_name.get(name) else continue
      if rows.size <= rows_per_sweep or not is_owned { names.add(name) }
    }
  }

  for at in names.keys().flat_map(name => @by_name[name]) {
    if not known.has(at) { @check(at) }
  }
}

// A row owns what's in its place, and any other name of the file that it has had all along. An
// identity alone isn't enough, since the disk may have given a replaced file's inode to another.
fn Entry.owns(self, used: File) -> Bool {
  @file == used or (@file?.id == used.id and @first_id == used.id)
}

fn Table.rows_of(self, file: File) -> List<Entry> {
  (@by_id.get(file.id) else []).sorted().map(at => @entries[at]).filter(entry => entry.owns(file))
}

fn Table.owners_of(self, file: File) -> List<Text> {
  var rows = @rows_of(file)

  // The file may have been opened just before its row lost it.
  if rows.is_empty() {
    rows = (@by_id.get(file.id) else [])
      .filter_map(at => @just_lost.get(at))
      .filter(entry => entry.file == file)
  }

  // A package that ships a link to another's file, as a -dev package does, doesn't own that file. A
  // link's package only stands in where the file has no owner.
  if rows.any(entry => not entry.is_link) { rows.retain(entry => not entry.is_link) }
  Set.of(rows.flat_map(entry => entry.row.packages)).keys()
}

// The files that a sample of one process showed.
pub data Usage { files: List<File>, is_harness: Bool }

// The owners that files had while one try's processes were using them.
pub type Owners {
  // The harness's are kept apart, since it may use a file after it has changed the links to it.
  found: Map<(File, Bool), List<Text>> = Map(),
  latest: Map<Int, Usage> = Map(),  // By pid.
}
  // Whatever becomes of a row, a file never loses an owner that it was given.
  claim every method { @keeps_all_of(old self) }

pub fn Owners.new() -> Owners { Owners {} }

spec fn Owners.keeps_all_of(self, earlier: Owners) -> Bool {
  every key, names in earlier.found {
    @found.has(key) and every name in names { @found[key].has(name) }
  }
}

fn Owners.look_up(edit self, edit listed: Table, used: [File], is_harness: Bool) {
  claim @keeps_all_of(old self)

  listed.check_rows_for(used)
  for file in used {
    for name in listed.owners_of(file) {
      @found.get_or_insert((file, is_harness), []).push_unique(name)
    }
  }
}

// Looks up the files that this process has begun to use since its last sample.
pub fn Owners.note(edit self, edit listed: Table, pid: Int, take usage: Usage) {
  var begun = Set<File>()
  match @latest.get(pid) {
    some(before) if before == usage => return
    some(before) if before.is_harness == usage.is_harness =>
      begun = Set.of(usage.files).difference(Set.of(before.files))
    else => begun = Set.of(usage.files)
  }

  @look_up(edit listed, begun.keys(), usage.is_harness)
  @latest[pid] = usage
}

// Ends a round of samples. Of the files that gained a row before it, those still in use gain an
// owner.
pub fn Owners.end_round(edit self, edit listed: Table, pids_seen: Set<Int>, gained: Set<FileId>) {
  @latest.retain((pid, _) => pids_seen.has(pid))
  if gained.is_empty() { return }
  for usage in @latest.values() {
    @look_up(edit listed, usage.files.filter(file => gained.has(file.id)), usage.is_harness)
  }
}

// What the software inherits from the harness may have been seen only in the software's process.
pub fn Owners.of(self, seen: Sighting) -> List<Text> {
  @found.get((seen.file, seen.user is :harness)) else @found.get((seen.file, false)) else []
}
