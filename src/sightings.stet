// What was seen: a process, a file that it used, and on whose behalf.
import ./files { File }

// Why samples can't tell whether a use was the software's or the harness's.
pub table Doubt  | explanation: Str {
  handed_over    | "it was open when the software was first seen, so the harness may have opened it"
  early_child    | "it was running when the software was first seen, so the harness may have started it"
  orphan         | "its parent ended before it was seen"
  shared_process | "the harness loaded the software as a library, so they share a process"
  preloaded      | "the harness preloaded a library, which may be what uses it"
}

pub type User = software | harness | unsure(Doubt)

pub table Use | verb: Str {
  executed    | "ran"
  loaded      | "loaded"
  mapped      | "mapped"
  opened      | "opened"
}

pub data Sighting {
  user: User,
  use: Use,
  file: File,
  pid: Int,
  arguments: List<Text>,  // The process's own command line.
  command: Text,          // The maintainer's command that led to the process.
}
