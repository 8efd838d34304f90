// Follows where the owner table's rows lead, while the commands change the disk.
import io
import unix { Metadata }
import ./files { File, FileId, file_name }
import ./owner_rows { Row }

data Entry {
  row: Row,
  first_id: FileId? = none,  // What it led to before any command ran.
  file: File? = none,        // What it led to when it was last checked.
  is_link: Bool = false,
}

// The rows, and where they lead. The commands may change that at any time.
pub type Table {
  entries: List<Entry> = [],
  // These give the positions of the rows that may lead to a file, and some that no longer do.
  by_id: Map<FileId, List<Int>> = Map(),
  by_name: Map<Text, List<Int>> = Map(),
  missing: List<Int> = [],  // These led nowhere at the start, so a command may install them.
  sweeps: Int = 0,
  gained: Set<FileId> = Set(),  // The files that a row has come to lead to in this round.
  // The rows that lost their files in this round, as they were.
  just_lost: Map<Int, Entry> = Map(),
}

// What this user can't reach, the commands that she runs can't reach either.
fn reachable(path: Str, follow: Bool) -> Metadata? {
  files.metadata(path, follow) catch io.Error { reason: :denied, .. } { none }
}

// A command may be changing the way there.
fn reachable_file(path: Str) -> File? {
  files.resolve(path) catch io.Error { reason: :denied | :not_folder | :invalid, .. } { none }
}

pub fn Table.locate(rows: [Row]) -> Table {
  var listed = Table {}, real_folders = Map<Text, Text>()
  for at, row in rows {
    var entry = Entry { row }
    name = file_name(row.path)
    listed.by_name.get_or_insert(name, []).push(at)
    match reachable(row.path, follow: false) {
      none => listed.missing.push(at)
      some(found) if found.kind is :link => {
        listed.by_name.get_or_insert(files.final_name(row.path), []).push(at)
        entry.file = reachable_file(row.path)
        entry.is_link = true
      }
      some(found) => if files.id_of(found) is some(id) {
        folder = row.path.trim_suffix(name)
        entry.file = File {
          id,
          path: real_folders.get_or_insert_by(folder, () => files.place_of(folder)) + name,
        }
      }
    }

    entry.first_id = entry.file?.id
    if entry.first_id is some(id) { listed.by_id.get_or_insert(id, []).push(at) }
    listed.entries.push(entry)
  }

  listed
}

pub fn Table.has_installed_file(self) -> Bool { @entries.any(entry => entry.first_id is not none) }

// Brings a row up to date.
fn Table.check(edit self, at: Int) {
  edit entry = @entries[at]
  found = reachable(entry.row.path, follow: false)
  is_link = found?.kind == :link
  target = if is_link { reachable(entry.row.path, follow: true) } else { found }
  id = if target is some(there) { files.id_of(there) } else { none }

  // The first file is owned by its identity, so it doesn't matter whether it has moved.
  if id == entry.file?.id and id == entry.first_id and is_link == entry.is_link { return }
  file = if id is none { none } else { reachable_file(entry.row.path) }
  if file != entry.file {
    if file is none or file?.path == entry.file?.path { @just_lost[at] = entry }
    if file is some(new) {
      @by_id.get_or_insert(new.id, []).push_unique(at)
      @gained.add(new.id)
    }
  }

  entry.file = file
  entry.is_link = is_link
}

// To check every row would hold up the samples for too long.
const rows_per_sweep = 8

// Checks the next few rows, and the next few missing ones, since any may have become a link to a
// file of another name.
fn Table.sweep(edit self) {
  var due = Set<Int>()
  for turn in @sweeps * rows_per_sweep..(@sweeps + 1) * rows_per_sweep {
    if not @entries.is_empty() { due.add(turn % @entries.size) }
    if not @missing.is_empty() { due.add(@missing[turn % @missing.size]) }
  }

  @sweeps += 1
  for at in due { @check(at) }
}

// Catches up with what the last try did as it ended, so that it isn't taken for this one's doing.
pub fn Table.begin_try(edit self) {
  @sweep()
  @just_lost.clear()
  @gained.clear()
}

// Begins a round of samples. Returns the files that have gained a row since the last one began.
pub fn Table.begin_round(edit self) -> Set<FileId> {
  @just_lost.clear()
  @sweep()
  replace(edit @gained, Set())
}

// A link's name is often the start of its file's, as libz.so is of libz.so.1.
fn likely_names(file: File) -> List<Text> {
  parts = file_name(file.path).split('.').list()
  List.filled_by(parts.size, last => parts[..last + 1].join("."))
}

// Thousands of rows may have one name. More than this are checked only for a file that needs an
// owner.
const max_cheap_namesakes = 8

// Checks the rows that are likely to lead to these files.
pub fn Table.check_rows_for(edit self, used: [File]) {
  known = Set.of(used.flat_map(file => @by_id.get(file.id) else []))
  for at in known { @check(at) }

  var names = Set<Text>()
  for file in used {
    is_owned = @rows_of(file).any(entry => not entry.is_link)
    for name in likely_names(file) {
      rows = @by_name.get(name) else continue
      if rows.size <= max_cheap_namesakes or not is_owned { names.add(name) }
    }
  }

  for at in names.keys().flat_map(name => @by_name[name]) {
    if not known.has(at) { @check(at) }
  }
}

// A row owns what's in its place, and any other name of the file that it has had all along. An
// identity alone isn't enough, since the disk may have given a replaced file's inode to another.
fn Entry.owns(self, used: File) -> Bool {
  @file == used or (@file?.id == used.id and @first_id == used.id)
}

fn Table.rows_of(self, file: File) -> List<Entry> {
  (@by_id.get(file.id) else []).sorted().map(at => @entries[at]).filter(entry => entry.owns(file))
}

pub fn Table.owners_of(self, file: File) -> List<Text> {
  var rows = @rows_of(file)

  // The file may have been opened just before its row lost it.
  if rows.is_empty() {
    rows = (@by_id.get(file.id) else [])
      .filter_map(at => @just_lost.get(at))
      .filter(entry => entry.file == file)
  }

  // A package that ships a link to another's file, as a -dev package does, doesn't own that file. A
  // link's package only stands in where the file has no owner.
  if rows.any(entry => not entry.is_link) { rows.retain(entry => not entry.is_link) }
  Set.of(rows.flat_map(entry => entry.row.packages)).keys()
}
