// Records the owners that files had while one try's processes were using them.
import ./files { File, FileId }
import ./owner_table { Table }
import ./sightings { Sighting }

// The files that a sample of one process showed.
pub data Usage { files: List<File>, is_harness: Bool }

pub type Owners {
  // The harness's are kept apart, since it may use a file after it has changed the links to it.
  found: Map<(File, Bool), List<Text>> = Map(),
  latest: Map<Int, Usage> = Map(),  // By pid.
}
  // Whatever becomes of a row, a file never loses an owner that it was given.
  claim every method { @keeps_all_of(old self) }

pub fn Owners.new() -> Owners { Owners {} }

spec fn Owners.keeps_all_of(self, earlier: Owners) -> Bool {
  every key, names in earlier.found {
    @found.has(key) and every name in names { @found[key].has(name) }
  }
}

fn Owners.look_up(edit self, edit listed: Table, used: [File], is_harness: Bool) {
  claim @keeps_all_of(old self)

  listed.check_rows_for(used)
  for file in used {
    for name in listed.owners_of(file) {
      @found.get_or_insert((file, is_harness), []).push_unique(name)
    }
  }
}

// Looks up the files that this process has begun to use since its last sample.
pub fn Owners.note(edit self, edit listed: Table, pid: Int, take usage: Usage) {
  var begun = Set<File>()
  match @latest.get(pid) {
    some(before) if before == usage => return
    some(before) if before.is_harness == usage.is_harness =>
      begun = Set.of(usage.files).difference(Set.of(before.files))
    else => begun = Set.of(usage.files)
  }

  @look_up(edit listed, begun.keys(), usage.is_harness)
  @latest[pid] = usage
}

// Ends a round of samples. Of the files that gained a row before it, those still in use gain an
// owner.
pub fn Owners.end_round(edit self, edit listed: Table, pids_seen: Set<Int>, gained: Set<FileId>) {
  @latest.retain((pid, _) => pids_seen.has(pid))
  if gained.is_empty() { return }
  for usage in @latest.values() {
    @look_up(edit listed, usage.files.filter(file => gained.has(file.id)), usage.is_harness)
  }
}

// What the software inherits from the harness may have been seen only in the software's process.
pub fn Owners.of(self, seen: Sighting) -> List<Text> {
  @found.get((seen.file, seen.user is :harness)) else @found.get((seen.file, false)) else []
}
