// What was seen: a process, a file that it used, and on whose behalf.
import ./files { File }

// Why samples can't tell whether a use was the software's or the harness's.
pub table Doubt  | explanation: Str {
  handed_over    | "the file was already open when the software was first seen"
  early_child    | "it or its ancestor was already running when the software was first seen"
  orphan         | "the process, or its ancestor, had lost its parent when it was first seen"
  shared_process | "the harness loaded the software as a library, so they share a process"
  preloaded      | "the harness preloaded a library, which may be what uses it"
}

pub type User = software | harness | unsure(Doubt)

// Whose a process was before a sample, and whose that sample shows it to be.
pub data Transition {
  before: User,
  now: User,
  is_direct_start: Bool,  // It's the first sample of a command of its own.
}

// From the most telling kind of use to the least.
pub type Use = executed | loaded | mapped | opened

pub data Sighting {
  user: User,
  use: Use,
  file: File,
  pid: Int,
  arguments: List<Text>,      // The process's own command line, cut short if it's long.
  command: Text,              // The maintainer's command that led to the process.
  is_own_file: Bool = false,  // The file is part of the software.
}

const max_arguments = 32
const max_argument_bytes = 256
const cut_mark = "..."

pub spec fn is_brief(arguments: [Text]) -> Bool {
  arguments.size <= max_arguments
    and every argument in arguments { argument.size <= max_argument_bytes }
}

// A process may have thousands of files, and name each in its arguments.
pub fn abridge(arguments: [Text]) -> List<Text> {
  claim is_brief(result)
  claim if is_brief(arguments) { result == arguments }

  var kept = arguments.first_items(max_arguments).map(argument => abridge_one(argument))
  if arguments.size > max_arguments { kept[max_arguments - 1] = cut_mark }
  kept
}

fn abridge_one(argument: Str) -> Text {
  if argument.size <= max_argument_bytes { return argument }
  argument.first_bytes(max_argument_bytes - cut_mark.size) + cut_mark
}

expect abridge(["tool", "é".repeat(200)]) == ["tool", "é".repeat(126) + "..."]
expect abridge(List.filled_by(40, at => "{at}")) == List.filled_by(31, at => "{at}") + ["..."]
