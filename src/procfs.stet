// Takes a sample of one process from /proc, while it goes on running.
import io
import system
import ./files { File, file_name }
import ./scripts { Module, variable }
import ./shebang { Shebang }
import ./statuses { Image, Status }

// A pid may be used again, but not with the same start time.
pub data ProcessId { pid: Int, started: Int }

pub data Descriptor { number: Int, file: File }

pub fn Descriptor.is_stream(self) -> Bool { @number <= 2 }

pub data Script { written_path: Text, file: File }

// What an earlier sample of a process, or of its parent, took its scripts to be.
pub data KnownScripts {
  process: ProcessId,
  image: Image?,
  arguments: List<Text>,
  start_folder: Text?,
  scripts: List<Script>,
}

pub data Sample {
  id: ProcessId,
  arguments: List<Text> = [],
  folder: Text? = none,        // Its current folder.
  start_folder: Text? = none,  // Its PWD, which may have been out of date when it started.
  image: Image? = none,
  program: File? = none,
  // What the program is interpreting, and what that is in turn if it's an interpreter too.
  scripts: List<Script> = [],
  loaded: List<File> = [],  // Mapped as code.
  mapped: List<File> = [],  // Mapped in any other way.
  open: List<Descriptor> = [],
  closed_on_exec: Set<Int> = Set(),  // No program that it starts inherits these descriptors.
  children: List<Int> = [],
  has_preload: Bool = false,
  // What its variables would have an interpreter load, or none if its title has overwritten them.
  modules: Set<Module>? = Set<Module>(),
  is_steady: Bool = true,  // Its descriptors and children held still, so none was missed.
  // It's a shell that wasn't asleep, so it may have moved a stream away and back between two reads.
  is_busy_shell: Bool = false,
  is_hidden: Bool = false,  // The kernel wouldn't show its files, as for a setuid program.
}

pub fn Sample.has_every_open_file(self) -> Bool { @is_steady and not @is_busy_shell }

pub fn Sample.known_scripts(self) -> KnownScripts {
  KnownScripts {
    process: @id,
    image: @image,
    arguments: @arguments,
    start_folder: @start_folder,
    scripts: @scripts,
  }
}

data Mapping { path: Text, is_code: Bool }

// Returns each mapping of a file once. The kernel writes a line break in a name as \012.
fn parse_maps(text: Str) -> List<Mapping> {
  var mappings = Set<Mapping>()
  for line in text.split('\n') {
    (columns, some(path)) = line.cut('/') else continue
    if columns.contains("[") { continue }  // This is a label, such as [anon:a/b].
    is_code = columns.words().get(1) is some(permissions) and permissions.has('x')
    mappings.add(Mapping { path: "/" + path.replace(`\012`, "\n"), is_code })
  }

  mappings.keys()
}

fn parse_arguments(text: Str) -> List<Text> {
  text.trim_suffix("\0").split(0).map(argument => "{argument}")
}

// Finds a descriptor's flags in its fdinfo.
fn parse_flags(info: Str) -> Int? {
  (try (try info.cut_text("flags:").1).words().first()).parse_digits(8)
}

fn preloads_library(environment: Str) -> Bool {
  ["LD_PRELOAD", "LD_AUDIT"].any(
    key => variable(environment, key) is some(value) and not value.is_blank()
  )
}

// Perl pads a title with spaces, up to the end of the environment.
fn parse_modules(environment: Str) -> Set<Module>? {
  if environment.split(0).any(entry => entry.starts_with(" ")) { return none }
  scripts.modules_in(environment)
}

// Every command inherits these from the audit.
pub fn own_modules() -> Set<Module> { scripts.modules_in(read_text("/proc/self/environ")) }

fn read_text(path: Str) -> Text { system.decode_file_name(io.read(files.anywhere(path))) }

fn list_names(folder: Str) -> List<Text> { io.list_names(files.anywhere(folder)) }

// Returns none if the process or thread is gone. If it's reaped during the call, the error is ESRCH
// and not a missing file.
fn unless_gone<T: Owned>(folder: Str, look: fn() -> T fails io.Error) -> T? {
  look() catch e {
    if e.reason is :missing or not io.exists(files.anywhere(folder)) { return none }
    fail e
  }
}

fn read_status(folder: Str) -> Status? {
  line = try unless_gone(folder, () => read_text("{folder}/stat"))
  statuses.parse(line) else fail io.error(files.anywhere("{folder}/stat"), :unsupported)
}

fn runs_same_program(folder: Str, before: Status) -> Bool {
  read_status(folder) is some(now) and now.started == before.started and now.image == before.image
}

fn list_threads(pid: Int) -> List<Text> {
  unless_gone("/proc/{pid}", () => list_names("/proc/{pid}/task")) else []
}

// Each thread lists only the children that it started.
pub fn read_children(pid: Int) -> List<Int> {
  var children = List<Int>()
  for thread in list_threads(pid) {
    folder = "/proc/{pid}/task/{thread}"
    text = unless_gone(folder, () => read_text("{folder}/children")) else continue
    children.append(text.words().filter_map(word => word.to_int()))
  }

  children
}

// Returns the folder of a thread that's running a program. The first thread may exit before others.
fn live_thread(pid: Int) -> (Text, Status)? {
  for thread in ["{pid}"] + list_threads(pid) {
    folder = "/proc/{pid}/task/{thread}"
    if read_status(folder) is some(status) and status.has_program() { return (folder, status) }
  }

  none
}

// The kernel's own files look regular, but aren't installed by anything.
fn is_virtual(file: File) -> Bool {
  file.path.starts_with("/proc/") or file.path.starts_with("/sys/")
}

fn resolve_from(folder: Text?, path: Str, is_executed: Bool) -> File? {
  whole = try files.path_from(folder, path)
  if is_executed and not files.is_executable(whole) { none } else { files.resolve(whole) }
}

// A shell keeps its script open, but a subshell doesn't. What the script opens stays open across
// an exec, and the streams that the shell sets aside come below bash's script and above another's.
fn Sample.held_script(self, status: Status) -> File? {
  if status.is_fork { return none }
  own = @open.filter(each => @may_save_at(each.number) and @closed_on_exec.has(each.number))
  is_bash = file_name(try @program?.path).starts_with("bash")
  own.min_by(each => if is_bash { -each.number } else { each.number })?.file
}

// A script may have changed folders since it was started, and PWD may be out of date. So both are
// tried, and there's no answer if they lead to different files that could be the script.
fn Sample.resolve_script(self, path: Str, held: File?, is_executed: Bool) -> File? {
  if path.starts_with("/") { return resolve_from(@folder, path, is_executed) }
  if held is some(file) and file_name(file.path) == file_name(path) { return file }
  from_current = resolve_from(@folder, path, is_executed)
  if @start_folder == @folder { return from_current }
  from_start = resolve_from(
    @start_folder, path, is_executed,
  ) catch io.Error { reason: :denied, .. } {
    none
  }

  match (from_current, from_start) {
    (some(one), some(other)) if one.id != other.id => none
    else => from_current else from_start
  }
}

// The word may not be a path at all, so no error in looking it up should stop the audit.
fn Sample.executable_at(self, word: Str, held: File?) -> (File, Shebang?)? {
  {
    file = try @resolve_script(word, held, is_executed: true)
    some((file, shebang.parse(files.read_header(file.path))))
  } catch _ {
    none
  }
}

// An argument is a script if it's a listed interpreter's operand, or if the words before it are
// what its own #! line gives.
fn Sample.find_scripts(self, status: Status, environment: Str) -> List<Script> {
  operand = scripts.operand(@arguments)
  namesake = scripts.namesake(status.name, @arguments)
  var found = Map<Int, Script>()  // By position.
  var latest = 0, held = @held_script(status)
  for at, word in @arguments {
    var script: File? = none
    if operand == at {
      script = @resolve_script(word, held, is_executed: false)
      if script is none and namesake == at {
        script = @resolve_script(word, held, is_executed: true)
      }
    } else if latest < at <= latest + shebang.max_words and not word.is_empty() {
      (file, line) = @executable_at(word, held) else continue
      follows_line = line is some(own)
        and (own.starts(@arguments[..at], status.name, environment)
          or found.any((from, _) => own.leads_to(@arguments[from..at], environment)))

      // The kernel may know a format with no #! line, and an interpreter may overwrite its options.
      gave_name =
        namesake == at and found.is_empty() and (line is none or line?.interpreter == @arguments[0])
      if follows_line or gave_name { script = file }
    }

    found[at] = Script { written_path: word, file: script else continue }
    latest = at
    held = none
  }

  found.values()
}

// Scripts are found once in each run of a program, since it may then move or change its title.
fn Sample.current_scripts(
  self,
  status: Status,
  environment: Str,
  known: KnownScripts?,
) -> List<Script> {
  if known is not some(earlier)
      or earlier.image != @image
      or (earlier.process != @id and not status.is_fork) {
    return @find_scripts(status, environment)
  }

  // If addresses aren't randomized, an exec may give the same image.
  if earlier.arguments != @arguments or earlier.start_folder != @start_folder {
    found = @find_scripts(status, environment)
    return if found.is_empty() { earlier.scripts } else { found }
  }

  // A shell may have been seen before it opened its script.
  if earlier.scripts.is_empty()
      and @held_script(status) is some(held)
      and @arguments.any(word => file_name(word) == file_name(held.path)) {
    return @find_scripts(status, environment)
  }

  earlier.scripts
}

const close_on_exec = 0x80000  // This is O_CLOEXEC.

fn is_closed_on_exec(folder: Str, number: Int) -> Bool {
  path = "{folder}/fdinfo/{number}"
  info = read_text(path) catch io.Error { reason: :missing | :denied, .. } {
    return true  // It was closed meanwhile.
  }

  flags = parse_flags(info) else fail io.error(files.anywhere(path), :unsupported)
  (flags & close_on_exec) != 0
}

fn Sample.read_open_files_and_children(edit self, folder: Str) {
  // The children come first, so that a file which was opened for one of them isn't missed.
  @children = read_children(@id.pid)
  numbers = list_names("{folder}/fd")
  for digits in numbers {
    number = digits.to_int() else panic("a descriptor is named by its number")
    found = files.resolve("{folder}/fd/{digits}") catch io.Error { reason: :denied, .. } {
      // This is how a descriptor that's closed in the middle of a lookup fails. A hidden process
      // fails at its environment too.
      @is_steady = false
      continue
    }

    held = Descriptor { number, file: found else continue }
    if is_virtual(held.file) { continue }
    if not held.is_stream() and is_closed_on_exec(folder, number) { @closed_on_exec.add(number) }
    @open.push(held)
  }

  if list_names("{folder}/fd") != numbers or read_children(@id.pid) != @children {
    @is_steady = false
  }
}

// While a shell redirects a stream for one command, it saves the old one at this number or above.
const first_saved_number = 10

pub fn Sample.may_save_at(self, number: Int) -> Bool {
  number >= first_saved_number and scripts.is_shell(@arguments)
}

fn read_sample(id: ProcessId, status: Status, folder: Str, known: KnownScripts?) -> Sample {
  // The folder comes first. If a shell then hasn't opened its script, it hadn't moved either.
  var sample = Sample { id, image: status.image, folder: files.real_folder("{folder}/cwd") }

  // The sooner after an exec that these are read, the less is in doubt.
  sample.read_open_files_and_children(folder)
  environment = read_text("{folder}/environ")
  sample.arguments = parse_arguments(read_text("{folder}/cmdline"))
  sample.has_preload = preloads_library(environment) or scripts.preloads_module(sample.arguments)
  sample.modules = parse_modules(environment)
  sample.program = files.resolve("{folder}/exe")
  sample.start_folder = variable(environment, "PWD")
  sample.scripts = sample.current_scripts(status, environment, known)
  for mapping in parse_maps(read_text("{folder}/maps")) {
    file = File { id: files.identify(mapping.path) else continue, path: mapping.path }
    if is_virtual(file) { continue }
    if mapping.is_code { sample.loaded.push(file) } else { sample.mapped.push(file) }
  }

  sample
}

// Returns none if the process ended or changed programs meanwhile, since a sample that mixed two
// programs could put the harness's files under the software's name.
pub fn sample(pid: Int, earlier_rest: Rest? = none, known: KnownScripts? = none) -> Sample? {
  id = ProcessId { pid, started: (try read_status("/proc/{pid}")).started }
  (folder, before) = try live_thread(pid)
  var found = read_sample(id, before, folder, known) catch e {
    if not runs_same_program(folder, before) { return none }
    if e.reason is not :denied { fail e }
    Sample { id, arguments: [before.name], children: read_children(pid), is_hidden: true }
  }

  found.is_busy_shell =
    scripts.is_shell(found.arguments) and (earlier_rest is none or rest(pid) != earlier_rest)
  if runs_same_program(folder, before) { found } else { none }
}

pub fn exists(id: ProcessId) -> Bool { read_status("/proc/{id.pid}")?.started == id.started }

pub data Membership { id: ProcessId, group: Int, session: Int }

// Returns none if the process is gone.
pub fn membership(pid: Int) -> Membership? {
  status = try read_status("/proc/{pid}")
  id = ProcessId { pid, started: status.started }
  Membership { id, group: status.group, session: status.session }
}

// The scheduler's counts for each thread of a sleeping process. While they stay the same it hasn't
// run, so another sample would show nothing new.
pub data Rest { id: ProcessId, counts: List<Text> }

// Returns none if a thread is running, or the kernel keeps no counts.
pub fn rest(pid: Int) -> Rest? {
  var counts = List<Text>()
  for thread in list_threads(pid) {
    folder = "/proc/{pid}/task/{thread}"
    if (try read_status(folder)).is_running { return none }
    count = try unless_gone(folder, () => read_text("{folder}/schedstat"))
    if count.starts_with("0 ") { return none }
    counts.push(count)
  }

  Rest { id: ProcessId { pid, started: (try read_status("/proc/{pid}")).started }, counts }
}
