// A model of the kernel, which knows who really ran and opened each file. It answers the sampler's
// reads of /proc, and its processes go on running between any two of them. So watch.tests can check
// the sampler and the tracker together, on samples that a process changes under. It has stand-ins,
// scripts, preloads and titles, which the smaller model in tracker.tests doesn't.
import system { At }
import unix { Metadata }
import ./scope { Side }

// `software` and `stand_in` are named by the maintainer, and `other` isn't.
pub type Kind = software | stand_in | other

pub type Action =
  | fork
  | run(Kind)
  | run_script(Kind)
  | run_perl(Kind)
  | set_preload
  | set_module
  | start_retitling
  | load
  | map
  | open
  | open_until_exec
  | redirect_input
  | close
  | exit

// A process takes this action once the sampler has made this many more reads.
pub data Event { reads: u8, process: u8, action: Action }

data Open { path: Text, closes_on_exec: Bool = false }

data Process {
  side: Side,
  parent: Int? = none,
  program: Text = "",
  script: Text? = none,
  loaded: List<Text> = [],
  mapped: List<Text> = [],
  open: Map<Int, Open> = Map(),
  has_preload: Bool = false,
  will_preload: Bool = false,  // A process's environment shows a change only after an exec.
  is_perl: Bool = false,
  module: Side? = none,  // Whose module PERL5OPT loads.
  next_module: Side? = none,
  shares_module: Bool = false,  // It's the software, and it or an ancestor loaded the harness's.
  is_retitling: Bool = false,   // It has another title at each read.
  is_fork: Bool = false,
  execs: Int = 0,
  turns: Int = 1,
  unseen: Text? = none,  // It changed sides by running this file, which no sample has shown yet.
}

// Each file is used once, so it has one true user. A file's inode is its position.
pub data Use { path: Text, side: Side?, is_preloaded: Bool = false }

pub data World {
  processes: Map<Int, Process> = Map(),
  last_pid: Int = 1,
  uses: List<Use> = [],
  seen: Set<Text> = Set(),
}

// Starts the command's process: the harness's shell, or else the software by itself.
pub fn World.new(side: Side, will_preload: Bool) -> World {
  var world = World {}, first = Process { side, will_preload }
  world.exec(edit first, if side is :software { :software } else { :other }, is_script: false)
  world.processes[1] = first
  world
}

fn World.add_file(edit self, kind: Kind, side: Side, is_preloaded: Bool = false) -> Text {
  path = "/{kind.name}/{@uses.size}"
  @uses.push(Use { path, side, is_preloaded })
  path
}

fn World.add_data(edit self, user: Process) -> Text {
  @add_file(:other, user.side, user.has_preload or user.shares_module)
}

fn World.exec(
  edit self,
  edit process: Process,
  kind: Kind,
  is_script: Bool,
  is_perl: Bool = false,
) {
  side: Side = match kind {
    :software => :software
    :stand_in => :harness
    :other => process.side
  }

  path = @add_file(kind, side)
  process.open.retain((_, held) => not held.closes_on_exec)
  if side != process.side { process.unseen = path }

  // What the software hands to a stand-in may be put down to either.
  if side is :harness {
    for edit use in @uses {
      if use.side == :software and process.open.any((_, held) => held.path == use.path) {
        use.side = none
      }
    }
  }

  process.side = side
  process.script = if is_script { path } else { none }
  process.program = if is_script { @add_file(:other, side) } else { path }
  process.has_preload = process.will_preload
  process.loaded = if process.has_preload { [@add_file(:other, :harness)] } else { [] }
  process.mapped = []
  process.is_perl = is_perl

  // Whatever a stand-in passes on is the harness's choice.
  if side is :harness and process.next_module is not none { process.next_module = side }
  process.module = process.next_module
  loads_harness_module = is_perl and process.module == :harness
  process.shares_module = side is :software and (process.shares_module or loads_harness_module)
  if loads_harness_module { process.loaded.push(@add_file(:other, :harness)) }
  process.is_retitling = false
  process.is_fork = false
  process.execs += 1
}

fn World.children(self, pid: Int) -> List<Int> {
  @processes.keys().filter(other => @processes[other].parent == pid)
}

pub fn World.orphans(self) -> List<Int> {
  @processes.keys()
    .filter(pid => @processes[pid].parent is some(parent) and not @processes.has(parent))
}

// Leaves out the two ways of handing over that no sample can show, which NOTES.md lists.
fn World.may_run(self, pid: Int, kind: Kind) -> Bool {
  process = @processes[pid]
  leaves_children =
    kind is :stand_in and process.side is :software and not @children(pid).is_empty()
  process.unseen is none and not leaves_children
}

fn Process.title(self) -> Text? {
  if @is_retitling { "item {@turns}" } else { none }
}

fn Process.free_number(self) -> Int {
  var number = 3
  while @open.has(number) { number += 1 }
  number
}

pub fn World.apply(edit self, event: Event) {
  if @processes.is_empty() { return }
  pid = @processes.keys()[Int(event.process) % @processes.size]
  var process = @processes[pid]
  process.turns += 1
  match event.action {
    :fork => {
      @last_pid += 1
      @processes[@last_pid] = Process { ..process, parent: pid, unseen: none, is_fork: true }
    }
    :run(kind) | :run_script(kind) => if @may_run(pid, kind) {
      @exec(edit process, kind, is_script: event.action is :run_script(_))
    }
    :run_perl(kind) => if @may_run(pid, kind) {
      @exec(edit process, kind, is_script: true, is_perl: true)
    }
    :set_module => process.next_module = process.side
    :set_preload => if process.side is :harness { process.will_preload = true }
    // No sample can identify a script that replaces its title before it's first seen.
    :start_retitling =>
      process.is_retitling = process.script is not some(script) or @seen.has(script)
    :load => process.loaded.push(@add_data(process))
    :map => process.mapped.push(@add_data(process))
    :open | :open_until_exec => {
      held = Open { path: @add_data(process), closes_on_exec: event.action is :open_until_exec }
      process.open[process.free_number()] = held
    }
    :redirect_input => process.open[0] = Open { path: @add_data(process) }
    :close => if process.open.keys().max() is some(number) { _ = process.open.swap_remove(number) }
    :exit => return @processes.retain((other, _) => other != pid)
  }

  @processes[pid] = process
}

pub fn World.files_in_use(self) -> Set<Text> {
  Set.of(@processes.values().flat_map(each => {
    [each.program, each.script else each.program]
      + each.loaded
      + each.mapped
      + each.open.values().map(held => held.path)
  }))
}

// Splits /proc/PID/NAME or /proc/PID/task/PID/NAME, if that process is running.
fn World.entry(self, path: Str) -> (Int, Text)? {
  (digits, rest) = (try path.strip_prefix("/proc/")).cut('/')
  pid = try digits.to_int()
  if not @processes.has(pid) { return none }
  (pid, (rest else "").trim_prefix("task/{pid}/"))
}

fn World.text_at(self, path: Str) -> Text? {
  (pid, name) = try @entry(path)
  process = @processes[pid]
  match name {
    "stat" => {
      title = process.title() else try (process.script else process.program).cut_last('/').1
      flags = if process.is_fork { 0x40 } else { 0 }
      "{pid} ({title}) S 0 0 0 0 0 {flags}{" 0".repeat(16)} 4096 0 {process.execs}\n"
    }
    "schedstat" => "{process.turns} 0 {process.turns}\n"
    "children" => @children(pid).map(child => "{child} ").join("")
    "environ" => {
      var text = if process.module is some(side) { "PERL5OPT=-M{side.name}\0" } else { "" }
      if process.has_preload { text.add("LD_PRELOAD=x.so\0") }
      text
    }
    "cmdline" => if process.title() is some(title) {
      "{title}\0"
    } else if process.script is some(script) {
      "{if process.is_perl { "perl" } else { "sh" }}\0{script}\0"
    } else {
      "{process.program}\0"
    }
    "maps" => {
      code = ([process.program] + process.loaded).map(file => "0-1 r-xp 0 0 0 {file}\n")
      (code + process.mapped.map(file => "0-1 r--p 0 0 0 {file}\n")).join("")
    }
    else => {
      held = try process.open.get(try (try name.strip_prefix("fdinfo/")).to_int())
      if held.closes_on_exec { "flags:\t02100000\n" } else { "flags:\t0100000\n" }
    }
  }
}

fn World.names_at(self, path: Str) -> List<Text>? {
  (pid, name) = try @entry(path)
  match name {
    "task" => ["{pid}"]
    "fd" => @processes[pid].open.keys().map(number => "{number}").sorted()
    else => none
  }
}

// Follows a link in /proc to its file.
fn World.target_of(self, path: Str) -> Text? {
  if not path.starts_with("/proc/") { return path }
  (pid, name) = try @entry(path)
  if name == "exe" { return @processes[pid].program }
  @processes[pid].open.get(try (try name.strip_prefix("fd/")).to_int())?.path
}

pub type Kernel { pub world: World, pub pending: List<Event> = [] }

fn Kernel.let_processes_run(edit self) {
  while @pending.first() is some(event) and event.reads == 0 {
    @world.apply(event)
    _ = @pending.remove(0)
  }

  if not @pending.is_empty() { @pending[0].reads -= 1 }
  for _, edit process in @world.processes {
    if process.is_retitling { process.turns += 1 }
  }
}

pub fn Kernel.note_seen(edit self, paths: Set<Text>) {
  @world.seen = paths
  for _, edit process in @world.processes {
    if process.unseen is some(path) and paths.has(path) { process.unseen = none }
  }
}

pub Kernel is Fs {
  fn read(edit self, at: At, _max_bytes: Int) -> Fs.read {
    @let_processes_run()
    :ok((@world.text_at(path_of(at)) else return :failed(:missing)).into_bytes())
  }

  fn list(edit self, at: At) -> Fs.list {
    @let_processes_run()
    :ok(@world.names_at(path_of(at)) else return :failed(:missing))
  }

  forward begin, write, list_with_stat, stat_path, prefetch, mkdir, mkdir_above, rename, remove
}

pub Kernel is FileInfo {
  fn stat(edit self, at: At, _follow: Bool) -> FileInfo.stat {
    @let_processes_run()
    target = @world.target_of(path_of(at)) else return :failed(:missing)
    :ok(metadata(inode: target.cut_last('/').1?.to_int()))
  }

  forward stat_of, id_of, open_parent, read_folder, read_names, read_link_in, disk_space
  forward get_attribute, read_attributes, check_access, has_writer_in, real_path_of, take_cause
  forward forget_causes, are_new_files_private
}

pub Kernel is Disk {
  fn real_path(edit self, path: Path) -> Disk.real_path {
    @let_processes_run()
    :ok(@world.target_of(path.display()) else return :failed(:missing))
  }

  forward open, open_like, open_to_change, open_above, save_target, draft, draft_in_turn, draft_like
  forward create_to_replace, publish, copy_range, read_at, read_at_yielding, write_at, sync
  forward sync_yielding, resize, reserve, truncate_and_reopen, size, stat_file, lock, is_locked
  forward sync_parent, unlink, keep_open, free_space, close
}

fn path_of(at: At) -> Text {
  :path(path) = at else panic("the sampler opens no folder")
  path.display()
}

// A name that isn't a number is a folder's.
fn metadata(inode: Int?) -> Metadata {
  time = system.FileTime.from_seconds(0)
  Metadata {
    kind: if inode is none { :folder } else { :file },
    size: 0,
    mode: 0,
    user: 0,
    group: 0,
    links: 1,
    device: 1,
    inode: inode else 0,
    blocks: 0,
    modified: time,
    changed: time,
    accessed: time,
  }
}
