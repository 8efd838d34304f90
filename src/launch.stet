// Starts the maintainer's commands, and ends whatever they leave behind.
import error
import exec
import io
import net
import shlex
import system
import tasks
import unix
import ./files
import ./procfs { Membership }
import ./samples { ProcessId }
import ./scope { Scope }
import ./tracker { Origin }
import ./tries { Ending }

// How long a process has to exit by itself once it's told to.
const grace = 2s

// A killed process that's still there after this long is out of our reach, as another user's is.
const kill_limit = 5s

pub type Launcher {
  output: net.ConnId,
  // This process, and the children that it was left by a shell which became it.
  bystanders: List<ProcessId>,
}

pub fn Launcher.new() -> Launcher {
  // Without this, a daemon would leave our tree of processes, and be neither seen nor stopped.
  if Exec.adopt_orphans() is :failed(cause) { fail error.other("can't adopt orphans: {cause}") }
  :ok(output) = Exec.standard_stream(:error) else fail error.other("can't use standard error")
  bystanders = ([Process.pid()] + adopted()).filter_map(pid => procfs.membership(pid)?.id)
  Launcher { output, bystanders }
}

pub type Job {
  child: exec.Child,
  bystanders: List<ProcessId>,
  pub readonly pid: Int,
  pub readonly origin: Origin,
}

const unquoted_syntax = ascii_set("$`\\|&;<>()\{}*?[]~#!\n")
const double_quoted_syntax = ascii_set("$`\\")

fn has_shell_syntax(line: Str) -> Bool {
  var quote: u8? = none
  for byte in line.bytes {
    match quote {
      some(mark) if byte == mark => quote = none
      some(mark) => if mark == '"' and double_quoted_syntax.has(byte) { return true }
      none if byte is '"' | '\'' => quote = byte
      none => if unquoted_syntax.has(byte) { return true }
    }
  }

  false
}

// Returns the words of a line that a shell would do nothing with but run.
fn plain_words(line: Str) -> List<Text>? {
  if has_shell_syntax(line) { return none }
  words = try shlex.split(line)
  if (try words.first()).has('=') { none } else { words }
}

expect plain_words("tool --x=1 'a b'") == ["tool", "--x=1", "a b"]
expect plain_words(`tool '$a "*' "it's;"`) == ["tool", `$a "*`, "it's;"]
expect plain_words(each(`tool "$A"`, `tool "'$A'"`, `tool 'a';b`)) is none
expect plain_words(each("", "A=1 tool", "tool <x", "tool $A", "tool *", "a\nb", "tool '")) is none

fn shell_command(line: Str) -> Command { exec.any_program("/bin/sh", ["-c", "--", line]) }

// The kernel won't run a text file that has no #! line, but a shell takes it for its own script.
fn is_bare_script(path: Str) -> Bool {
  header = files.read_header(path) catch io.Error { reason: :denied | :changed, .. } {
    return false
  }

  not header.starts_with("#!") and not header.has(0)
}

// A line that only runs the software needs no harness, and then nothing is in doubt.
fn direct_command(line: Str, scope: Scope) -> Command? {
  words = try plain_words(line)
  program = try exec.which(system.any_setting(words[0]))
  file = try files.resolve(program.display())
  if scope.side_of(file) != :software { return none }
  if is_bare_script(file.path) { return shell_command(line) }
  exec.any_program(words[0], words[1..])
}

pub fn Launcher.start(self, line: Str, scope: Scope) -> Job {
  // Standard output is kept for the report. In a session of its own, a test's `kill 0` spares us.
  options = exec.Start {
    output: :conn(@output),
    error: :same_as_output,
    input_permit: exec.any_input(),
    group: :new_session,
  }

  // If this doesn't start, the shell will either run it or say why it can't.
  if direct_command(line, scope) is some(command) {
    if take exec.start(command, options) is :started(child) {
      return Job { pid: Exec.pid(child), child, bystanders: @bystanders, origin: :direct }
    }
  }

  match exec.start(shell_command(line), options) {
    :started(child) => Job { pid: Exec.pid(child), child, bystanders: @bystanders, origin: :shell }
    :not_runnable => fail error.other("can't run /bin/sh")
    :failed(cause) => fail error.other("can't run {line}: {cause}")
  }
}

// Returns none while the command is running, and its ending just once.
pub fn Job.poll(self) -> Ending? {
  if not Exec.has_ended(@child) { return none }
  match exec.wait_for_end(@child) {
    :exited(code) => :exited(code)
    :killed(signal) => :killed(signal)
    :gone | :timed_out => none
  }
}

// The runtime gives up on this call and the next two as :busy after a second, even if we spent it
// suspended. So they're made again.
fn adopted() -> List<Int> {
  loop {
    match Exec.adopted() {
      :ok(pids) => return pids
      :failed(:busy) => continue
      :failed(cause) => fail error.other("can't list orphans: {cause}")
    }
  }
}

fn unreaped() -> List<Int> {
  loop {
    match Exec.unreaped() {
      :ok(pids) => return pids
      :failed(:busy) => continue
      :failed(_) => fail error.other("can't list the orphans that have exited")
    }
  }
}

fn take_adopted(pid: Int) -> exec.Child {
  loop {
    match Exec.take_adopted(pid) {
      :ok(child) => return child
      :failed(:busy) => continue
      :failed(_) => fail error.other("can't reap process {pid}")
    }
  }
}

// Returns the command's running processes that have lost their parents. A command has a session of
// its own, so none of them can be in a bystander's.
pub fn Job.orphans(self) -> List<Membership> {
  found = adopted().filter_map(pid => procfs.membership(pid))
  if found.is_empty() { return [] }
  others = @bystanders.filter_map(id => procfs.membership(id.pid))
  sessions = others.filter(other => @bystanders.has(other.id)).map(other => other.session)
  found.filter(each => not @bystanders.has(each.id) and not sessions.has(each.session))
}

// Reaps the orphans that have exited, since a test may wait for a pid to vanish. Returns whether
// there were any.
pub fn reap_orphans() -> Bool {
  pids = unreaped()
  for pid in pids { _ = exec.wait_for_end(take_adopted(pid)) }
  not pids.is_empty()
}

// Signals the command's group, each orphan, and those that they leave in turn. None is told twice,
// since that may cut its cleanup short. Returns whether all ended in time.
fn Job.end_by(self, signal: unix.SignalKind, limit: Duration) -> Bool {
  deadline = Clock.monotonic() + limit
  is_group_signaled =
    not Exec.has_ended(@child) and Exec.signal(@child, signal, group: true) is :done
  var signaled = Set<ProcessId>()
  loop {
    has_ended = Exec.has_ended(@child)
    orphans = @orphans()

    // One that has just exited may have left children that weren't listed.
    if not reap_orphans() and orphans.is_empty() and has_ended { return true }
    for orphan in orphans {
      if signaled.has(orphan.id) or (is_group_signaled and orphan.group == @pid) { continue }
      signaled.add(orphan.id)
      _ = Exec.signal_adopted(orphan.id.pid, signal)  // If this fails, it's still there next time.
    }

    if Clock.monotonic() >= deadline or tasks.sleep(5ms) is not :woke { return false }
  }
}

// Ends the command if it's still running, and all that it started.
pub fn Job.stop(self) {
  if not @end_by(:term, grace) and not @end_by(:kill, kill_limit) {
    fail error.other("can't stop the processes that a command left running")
  }
}
