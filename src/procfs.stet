// Takes a sample of one process from /proc, while it goes on running.
import io
import system
import ./files { File }
import ./interpreters
import ./preloads { preloads_library, preloads_module }
import ./samples { Descriptor, Module, ProcessId, Sample }
import ./scripts { KnownScripts }
import ./statuses { Status }
import ./variables { variable }

data Mapping { path: Text, is_code: Bool }

// Returns each mapping of a file once. The kernel writes a line break in a name as \012.
fn parse_maps(text: Str) -> List<Mapping> {
  var mappings = Set<Mapping>()
  for line in text.split('\n') {
    (columns, some(path)) = line.cut('/') else continue
    if columns.contains("[") { continue }  // This is a label, such as [anon:a/b].
    is_code = columns.words().get(1) is some(permissions) and permissions.has('x')
    mappings.add(Mapping { path: "/" + path.replace(`\012`, "\n"), is_code })
  }

  mappings.keys()
}

fn parse_arguments(text: Str) -> List<Text> {
  text.trim_suffix("\0").split(0).map(argument => "{argument}")
}

// Finds a descriptor's flags in its fdinfo.
fn parse_flags(info: Str) -> Int? {
  (try (try info.cut_text("flags:").1).words().first()).parse_digits(8)
}

// Every command inherits these from the audit.
pub fn own_modules() -> Set<Module> { preloads.modules_in(read_text("/proc/self/environ")) }

fn read_text(path: Str) -> Text { system.decode_file_name(io.read(files.anywhere(path))) }

fn list_names(folder: Str) -> List<Text> { io.list_names(files.anywhere(folder)) }

// Returns none if the process or thread is gone. If it's reaped during the call, the error is ESRCH
// and not a missing file.
fn unless_gone<T: Owned>(folder: Str, look: fn() -> T fails io.Error) -> T? {
  look() catch e {
    if e.reason is :missing or not io.exists(files.anywhere(folder)) { return none }
    fail e
  }
}

fn read_status(folder: Str) -> Status? {
  line = try unless_gone(folder, () => read_text("{folder}/stat"))
  statuses.parse(line) else fail io.error(files.anywhere("{folder}/stat"), :unsupported)
}

fn runs_same_program(folder: Str, before: Status) -> Bool {
  read_status(folder) is some(now) and now.started == before.started and now.image == before.image
}

fn list_threads(pid: Int) -> List<Text> {
  unless_gone("/proc/{pid}", () => list_names("/proc/{pid}/task")) else []
}

// Each thread lists only the children that it started.
pub fn read_children(pid: Int) -> List<Int> {
  var children = List<Int>()
  for thread in list_threads(pid) {
    folder = "/proc/{pid}/task/{thread}"
    text = unless_gone(folder, () => read_text("{folder}/children")) else continue
    children.append(text.words().filter_map(word => word.to_int()))
  }

  children
}

// Returns the folder of a thread that's running a program. The first thread may exit before others.
fn live_thread(pid: Int) -> (Text, Status)? {
  for thread in ["{pid}"] + list_threads(pid) {
    folder = "/proc/{pid}/task/{thread}"
    if read_status(folder) is some(status) and status.has_program() { return (folder, status) }
  }

  none
}

// The kernel's own files look regular, but aren't installed by anything.
fn is_virtual(file: File) -> Bool {
  file.path.starts_with("/proc/") or file.path.starts_with("/sys/")
}

const close_on_exec = 0x80000  // This is O_CLOEXEC.

fn is_closed_on_exec(folder: Str, number: Int) -> Bool {
  path = "{folder}/fdinfo/{number}"
  info = read_text(path) catch io.Error { reason: :missing | :denied, .. } {
    return true  // It was closed meanwhile.
  }

  flags = parse_flags(info) else fail io.error(files.anywhere(path), :unsupported)
  (flags & close_on_exec) != 0
}

fn read_open_files_and_children(edit sample: Sample, folder: Str) {
  // The children come first, so that a file which was opened for one of them isn't missed.
  sample.children = read_children(sample.id.pid)
  numbers = list_names("{folder}/fd")
  for digits in numbers {
    number = digits.to_int() else panic("a descriptor is named by its number")
    found = files.resolve("{folder}/fd/{digits}") catch io.Error { reason: :denied, .. } {
      // This is how a descriptor that's closed in the middle of a lookup fails. A hidden process
      // fails at its environment too.
      sample.is_steady = false
      continue
    }

    held = Descriptor { number, file: found else continue }
    if is_virtual(held.file) { continue }
    if not held.is_stream() and is_closed_on_exec(folder, number) {
      sample.closed_on_exec.add(number)
    }

    sample.open.push(held)
  }

  if list_names("{folder}/fd") != numbers or read_children(sample.id.pid) != sample.children {
    sample.is_steady = false
  }
}

fn read_sample(id: ProcessId, status: Status, folder: Str, known: KnownScripts?) -> Sample {
  // The folder comes first. If a shell then hasn't opened its script, it hadn't moved either.
  var sample = Sample { id, image: status.image, folder: files.real_folder("{folder}/cwd") }

  // The sooner after an exec that these are read, the less is in doubt.
  read_open_files_and_children(edit sample, folder)
  environment = read_text("{folder}/environ")
  sample.arguments = parse_arguments(read_text("{folder}/cmdline"))
  sample.has_preload = preloads_library(environment) or preloads_module(sample.arguments)
  sample.modules = preloads.modules_unless_overwritten(environment)
  sample.program = files.resolve("{folder}/exe")
  sample.start_folder = variable(environment, "PWD")
  sample.scripts = scripts.running_in(sample, status, environment, known)
  for mapping in parse_maps(read_text("{folder}/maps")) {
    file = File { id: files.identify(mapping.path) else continue, path: mapping.path }
    if is_virtual(file) { continue }
    if mapping.is_code { sample.loaded.push(file) } else { sample.mapped.push(file) }
  }

  sample
}

// Returns none if the process ended or changed programs meanwhile, since a sample that mixed two
// programs could put the harness's files under the software's name.
pub fn sample(pid: Int, earlier_rest: Rest? = none, known: KnownScripts? = none) -> Sample? {
  id = ProcessId { pid, started: (try read_status("/proc/{pid}")).started }
  (folder, before) = try live_thread(pid)
  var found = read_sample(id, before, folder, known) catch e {
    if not runs_same_program(folder, before) { return none }
    if e.reason is not :denied { fail e }
    Sample { id, arguments: [before.name], children: read_children(pid), is_hidden: true }
  }

  found.is_busy_shell =
    interpreters.is_shell(found.arguments) and (earlier_rest is none or rest(pid) != earlier_rest)
  if runs_same_program(folder, before) { found } else { none }
}

pub fn exists(id: ProcessId) -> Bool { read_status("/proc/{id.pid}")?.started == id.started }

pub data Membership { id: ProcessId, group: Int, session: Int }

// Returns none if the process is gone.
pub fn membership(pid: Int) -> Membership? {
  status = try read_status("/proc/{pid}")
  id = ProcessId { pid, started: status.started }
  Membership { id, group: status.group, session: status.session }
}

// The scheduler's counts for each thread of a sleeping process. While they stay the same it hasn't
// run, so another sample would show nothing new.
pub data Rest { id: ProcessId, counts: List<Text> }

// Returns none if a thread is running, or the kernel keeps no counts.
pub fn rest(pid: Int) -> Rest? {
  var counts = List<Text>()
  for thread in list_threads(pid) {
    folder = "/proc/{pid}/task/{thread}"
    line = try unless_gone(folder, () => read_text("{folder}/stat"))
    if not statuses.is_resting(line) { return none }
    count = try unless_gone(folder, () => read_text("{folder}/schedstat"))
    if count.starts_with("0 ") { return none }
    counts.push(count)
  }

  Rest { id: ProcessId { pid, started: (try read_status("/proc/{pid}")).started }, counts }
}
