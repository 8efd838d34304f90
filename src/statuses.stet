// Reads the line that /proc/PID/stat has for a process or a thread.
import system
import ./files { file_name }

// Where an exec put a program in memory. This tells one program's run from another, as a name
// can't, since a process may change that at any time.
pub data Image { code_start: u64, code_end: u64, stack_start: u64 }

pub data Status {
  name: Text,
  group: Int,
  session: Int,
  is_fork: Bool,  // It's still a copy of its parent, and has made no exec.
  started: Int,
  image: Image,
}

const forked_without_exec = 0x40  // This is PF_FORKNOEXEC.

// The fields that are read after the name, as proc(5) numbers them.
const first_field = 3
const last_field = 28

// Returns the name and the fields after it. A process chooses its own name, which may have spaces
// and parentheses in it.
fn cut_name(line: Str) -> (Str, Str)? {
  (head, rest) = line.cut_last(')')
  (try head.cut('(').1, try rest)
}

// This is asked of every thread in every round, so it reads just the first field.
pub fn is_resting(line: Str) -> Bool {
  cut_name(line) is some((_, rest)) and not rest.starts_with(" R")
}

pub fn parse(line: Str) -> Status? {
  (name, rest) = try cut_name(line)
  var words = rest.words(), fields: [Str; last_field + 1] = [""; last_field + 1]
  for number in first_field..=last_field { fields[number] = try words.next() }
  Status {
    name,
    group: try fields[5].to_int(),
    session: try fields[6].to_int(),
    is_fork: ((try fields[9].to_int()) & forked_without_exec) != 0,
    started: try fields[22].to_int(),
    image: Image {
      code_start: try fields[26].to_u64(),
      code_end: try fields[27].to_u64(),
      stack_start: try fields[28].to_u64(),
    },
  }
}

// There's none during an exec, or once the thread has begun to exit.
pub fn Status.has_program(self) -> Bool { @image.code_start != 0 }

// The kernel cuts a process's name to this many bytes.
const max_name_bytes = 15

// Whether an exec of this path gives a process this name.
pub fn is_named_after(name: Str, path: Str) -> Bool {
  system.raw_name_bytes(file_name(path)).first_items(max_name_bytes) == system.raw_name_bytes(name)
}
