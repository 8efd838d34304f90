// Records the owners that files had while one try's processes were using them.
import io
import ./files { File }
import ./owner_table { Table }
import ./scope { Side }
import ./sightings { Sighting, User }

// A use that's unsure may be the software's.
pub fn side_for(user: User) -> Side {
  if user is :harness { :harness } else { :software }
}

// The files that a sample of one process showed.
pub data Usage { files: List<File>, side: Side }

pub type Owners {
  // The harness's are kept apart, since it may use a file after it has changed the links to it.
  found: Map<(File, Side), List<Text>> = Map(),
  latest: Map<Int, Usage> = Map(),  // By pid.
}
  // Whatever becomes of a row, a file never loses an owner that it was given.
  claim every method { @keeps_all_of(old self) }

spec fn Owners.keeps_all_of(self, earlier: Owners) -> Bool {
  every key, names in earlier.found {
    @found.has(key) and every name in names { @found[key].has(name) }
  }
}

pub fn Owners.begin_try(edit listed: Table) -> Owners {
  listed.begin_try()
  Owners {}
}

// Keeps the owners up to date through one round of samples. `take_samples` gives each sample to
// `note`, and returns the pids of all the processes that it found.
pub fn Owners.during_round<E>(
  edit self,
  edit listed: Table,
  take_samples: fn(edit Owners, edit Table) -> Set<Int> fails E,
) {
  gained = listed.begin_round()
  pids = take_samples(edit self, edit listed)
  @latest.retain((pid, _) => pids.has(pid))

  // Of the files that gained a row before this round, those still in use gain an owner.
  if gained.is_empty() { return }
  for usage in @latest.values() {
    @look_up(edit listed, usage.files.filter(file => gained.has(file.id)), usage.side)
  }
}

// Looks up the files that this process has begun to use since its last sample.
pub fn Owners.note(edit self, edit listed: Table, pid: Int, take usage: Usage) {
  var begun = Set<File>()
  match @latest.get(pid) {
    some(before) if before == usage => return
    some(before) if before.side == usage.side =>
      begun = Set.of(usage.files).difference(Set.of(before.files))
    else => begun = Set.of(usage.files)
  }

  @look_up(edit listed, begun.keys(), usage.side)
  @latest[pid] = usage
}

fn Owners.look_up(edit self, edit listed: Table, used: [File], side: Side) {
  claim @keeps_all_of(old self)

  listed.check_rows_for(used)
  for file in used {
    for name in listed.owners_of(file) { @found.get_or_insert((file, side), []).push_unique(name) }
  }
}

// What the software inherits from the harness may have been seen only in the software's process.
pub fn Owners.of(self, seen: Sighting) -> List<Text> {
  @found.get((seen.file, side_for(seen.user))) else @found.get((seen.file, :software)) else []
}
