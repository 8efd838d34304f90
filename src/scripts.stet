// Finds the scripts that a process is running. A program that only has a script among its
// arguments, such as a linter or `timeout`, isn't running it.
import io
import ./files { File, file_name }
import ./interpreters
import ./samples { ProcessId, Sample, Script }
import ./shebang { Shebang }
import ./statuses { Image, Status, is_named_after }

// What an earlier sample of a process, or of its parent, took its scripts to be.
pub data KnownScripts {
  process: ProcessId,
  image: Image?,
  arguments: List<Text>,
  start_folder: Text?,
  scripts: List<Script>,
}

pub fn KnownScripts.of(sample: Sample) -> KnownScripts {
  KnownScripts {
    process: sample.id,
    image: sample.image,
    arguments: sample.arguments,
    start_folder: sample.start_folder,
    scripts: sample.scripts,
  }
}

// Scripts are found once in each run of a program, since it may then move or change its title.
pub fn running_in(
  sample: Sample,
  status: Status,
  environment: Str,
  known: KnownScripts?,
) -> List<Script> {
  if known is not some(earlier)
      or earlier.image != sample.image
      or (earlier.process != sample.id and not status.is_fork) {
    return find(sample, status, environment)
  }

  // If addresses aren't randomized, an exec may give the same image.
  if earlier.arguments != sample.arguments or earlier.start_folder != sample.start_folder {
    found = find(sample, status, environment)
    return if found.is_empty() { earlier.scripts } else { found }
  }

  // A shell may have been seen before it opened its script.
  if earlier.scripts.is_empty()
      and open_script(sample, status) is some(file)
      and sample.arguments.any(word => file_name(word) == file_name(file.path)) {
    return find(sample, status, environment)
  }

  earlier.scripts
}

// A search through one process's arguments, from left to right.
data Search {
  sample: read Sample,
  process_name: Str,
  environment: Str,
  open_script: File?,
  namesake_at: Int?,
  found_at: List<Int> = [],  // The positions of the scripts so far.
}

// There are three ways to know that an argument is a script: it's a listed interpreter's operand,
// it follows the words of its own #! line, or it gave the process its name.
fn find(sample: Sample, status: Status, environment: Str) -> List<Script> {
  operand_at = interpreters.operand(sample.arguments)
  var search = Search {
    sample,
    process_name: status.name,
    environment,
    open_script: open_script(sample, status),
    namesake_at: namesake(status.name, sample.arguments),
  }

  var found = List<Script>()
  for at, word in sample.arguments {
    script = if at == operand_at { search.operand_script(at) } else { search.executed_script(at) }
    found.push(Script { written_path: word, file: script else continue })
    search.found_at.push(at)
  }

  found
}

// An operand needn't be executable. But one that gave the process its name was executed, which may
// settle which of two files it is.
fn Search.operand_script(self, at: Int) -> File? {
  if @resolve(at, is_executed: false) is some(file) { return file }
  if at == @namesake_at { @resolve(at, is_executed: true) } else { none }
}

fn Search.executed_script(self, at: Int) -> File? {
  if not @is_within_reach(at) or @sample.arguments[at].is_empty() { return none }
  (file, line) = try @read_executable(at)
  follows_line = line is some(own) and @follows_line(at, own)
  if follows_line or @gave_name(at, line) { file } else { none }
}

// Just one #! line's words come between a script and the program or the script that interprets it.
fn Search.is_within_reach(self, at: Int) -> Bool {
  interpreter_at = @found_at.last() else 0
  interpreter_at < at <= interpreter_at + shebang.max_words
}

// The line's interpreter may be the program, or else an earlier script.
fn Search.follows_line(self, at: Int, line: Shebang) -> Bool {
  arguments = @sample.arguments
  line.starts(arguments[..at], @process_name, @environment)
    or @found_at.any(from => line.leads_to(arguments[from..at], @environment))
}

// The kernel may know a format with no #! line, and an interpreter may overwrite its options.
fn Search.gave_name(self, at: Int, line: Shebang?) -> Bool {
  at == @namesake_at
    and @found_at.is_empty()
    and (line is none or line?.interpreter == @sample.arguments[0])
}

// For a #! line, the kernel names the process after the script, and puts the script's path after
// the interpreter and its one optional argument. Returns the position of such a path.
fn namesake(name: Str, arguments: [Text]) -> Int? {
  [interpreter, ..] = arguments else return none
  if is_named_after(name, interpreter) { return none }
  1 + try arguments[1..].first_items(2).find_where(path => is_named_after(name, path))
}

// The word may not be a path at all, so no error in looking it up should stop the audit.
fn Search.read_executable(self, at: Int) -> (File, Shebang?)? {
  {
    file = try @resolve(at, is_executed: true)
    some((file, shebang.parse(files.read_header(file.path))))
  } catch _ {
    none
  }
}

// Returns the file that an argument named when the process started.
fn Search.resolve(self, at: Int, is_executed: Bool) -> File? {
  path = @sample.arguments[at]
  if path.starts_with("/") { return resolve_from(@sample.folder, path, is_executed) }

  // The shell itself reads only the first script.
  if @found_at.is_empty()
      and @open_script is some(file)
      and file_name(file.path) == file_name(path) {
    return file
  }

  // A script may have changed folders since it was started, and PWD may be out of date. So both are
  // tried, and there's no answer if they lead to different files that could be the script.
  from_current = resolve_from(@sample.folder, path, is_executed)
  start = @sample.start_folder
  if start == @sample.folder { return from_current }
  from_start = resolve_from(start, path, is_executed) catch io.Error { reason: :denied, .. } {
    none
  }

  match (from_current, from_start) {
    (some(one), some(other)) if one.id != other.id => none
    else => from_current else from_start
  }
}

fn resolve_from(folder: Text?, path: Str, is_executed: Bool) -> File? {
  whole = try files.path_from(folder, path)
  if is_executed and not files.is_executable(whole) { none } else { files.resolve(whole) }
}

// A shell keeps its script open, but a subshell doesn't. What the script opens stays open across
// an exec, and the streams that the shell sets aside come below bash's script and above another's.
fn open_script(sample: Sample, status: Status) -> File? {
  if status.is_fork { return none }
  own = sample.open.filter(
    each => sample.may_save_at(each.number) and sample.closed_on_exec.has(each.number)
  )
  is_bash = file_name(try sample.program?.path).starts_with("bash")
  own.min_by(each => if is_bash { -each.number } else { each.number })?.file
}
