// Finds the scripts that a process is running. A program that only has a script among its
// arguments, such as a linter or `timeout`, isn't running it.
import io
import ./files { File, file_name }
import ./interpreters
import ./samples { ProcessId, Sample, Script }
import ./shebang { Shebang }
import ./statuses { Image, Status, is_named_after }

// What an earlier sample of a process, or of its parent, took its scripts to be.
pub data KnownScripts {
  process: ProcessId,
  image: Image?,
  arguments: List<Text>,
  start_folder: Text?,
  scripts: List<Script>,
}

pub fn KnownScripts.of(sample: Sample) -> KnownScripts {
  KnownScripts {
    process: sample.id,
    image: sample.image,
    arguments: sample.arguments,
    start_folder: sample.start_folder,
    scripts: sample.scripts,
  }
}

// For a #! line, the kernel names the process after the script, and puts the script's path after
// the interpreter and its one optional argument. Returns the position of such a path.
fn namesake(name: Str, arguments: [Text]) -> Int? {
  [interpreter, ..] = arguments else return none
  if is_named_after(name, interpreter) { return none }
  1 + try arguments[1..].first_items(2).find_where(path => is_named_after(name, path))
}

fn resolve_from(folder: Text?, path: Str, is_executed: Bool) -> File? {
  whole = try files.path_from(folder, path)
  if is_executed and not files.is_executable(whole) { none } else { files.resolve(whole) }
}

// A shell keeps its script open, but a subshell doesn't. What the script opens stays open across
// an exec, and the streams that the shell sets aside come below bash's script and above another's.
fn held_script(sample: Sample, status: Status) -> File? {
  if status.is_fork { return none }
  own = sample.open.filter(
    each => sample.may_save_at(each.number) and sample.closed_on_exec.has(each.number)
  )
  is_bash = file_name(try sample.program?.path).starts_with("bash")
  own.min_by(each => if is_bash { -each.number } else { each.number })?.file
}

// A script may have changed folders since it was started, and PWD may be out of date. So both are
// tried, and there's no answer if they lead to different files that could be the script.
fn resolve_script(sample: Sample, path: Str, held: File?, is_executed: Bool) -> File? {
  if path.starts_with("/") { return resolve_from(sample.folder, path, is_executed) }
  if held is some(file) and file_name(file.path) == file_name(path) { return file }
  from_current = resolve_from(sample.folder, path, is_executed)
  if sample.start_folder == sample.folder { return from_current }
  from_start = resolve_from(
    sample.start_folder, path, is_executed,
  ) catch io.Error { reason: :denied, .. } {
    none
  }

  match (from_current, from_start) {
    (some(one), some(other)) if one.id != other.id => none
    else => from_current else from_start
  }
}

// The word may not be a path at all, so no error in looking it up should stop the audit.
fn executable_at(sample: Sample, word: Str, held: File?) -> (File, Shebang?)? {
  {
    file = try resolve_script(sample, word, held, is_executed: true)
    some((file, shebang.parse(files.read_header(file.path))))
  } catch _ {
    none
  }
}

// An argument is a script if it's a listed interpreter's operand, or if the words before it are
// what its own #! line gives.
fn find_scripts(sample: Sample, status: Status, environment: Str) -> List<Script> {
  operand = interpreters.operand(sample.arguments)
  named_at = namesake(status.name, sample.arguments)
  var found = Map<Int, Script>()  // By position.
  var latest = 0, held = held_script(sample, status)
  for at, word in sample.arguments {
    var script: File? = none
    if operand == at {
      script = resolve_script(sample, word, held, is_executed: false)
      if script is none and named_at == at {
        script = resolve_script(sample, word, held, is_executed: true)
      }
    } else if latest < at <= latest + shebang.max_words and not word.is_empty() {
      (file, line) = executable_at(sample, word, held) else continue
      follows_line = line is some(own)
        and (own.starts(sample.arguments[..at], status.name, environment)
          or found.any((from, _) => own.leads_to(sample.arguments[from..at], environment)))

      // The kernel may know a format with no #! line, and an interpreter may overwrite its options.
      gave_name = named_at == at
        and found.is_empty()
        and (line is none or line?.interpreter == sample.arguments[0])
      if follows_line or gave_name { script = file }
    }

    found[at] = Script { written_path: word, file: script else continue }
    latest = at
    held = none
  }

  found.values()
}

// Scripts are found once in each run of a program, since it may then move or change its title.
pub fn current_scripts(
  sample: Sample,
  status: Status,
  environment: Str,
  known: KnownScripts?,
) -> List<Script> {
  if known is not some(earlier)
      or earlier.image != sample.image
      or (earlier.process != sample.id and not status.is_fork) {
    return find_scripts(sample, status, environment)
  }

  // If addresses aren't randomized, an exec may give the same image.
  if earlier.arguments != sample.arguments or earlier.start_folder != sample.start_folder {
    found = find_scripts(sample, status, environment)
    return if found.is_empty() { earlier.scripts } else { found }
  }

  // A shell may have been seen before it opened its script.
  if earlier.scripts.is_empty()
      and held_script(sample, status) is some(held)
      and sample.arguments.any(word => file_name(word) == file_name(held.path)) {
    return find_scripts(sample, status, environment)
  }

  earlier.scripts
}
