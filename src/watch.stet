// Makes one try of a command, and samples its processes until they're done.
import error
import sockets { SignalQueue }
import tasks
import ./interpreters
import ./launch { Job, Launcher }
import ./owner_table { Table }
import ./owners { Owners, Usage, side_for }
import ./procfs { Rest }
import ./redirections
import ./samples { ProcessId, Sample }
import ./scope { Scope }
import ./scripts { KnownScripts }
import ./tracker { Origin, Tracker }
import ./tries { Ending, Try }

// How long to go on watching what a command leaves running, such as a daemon that it has started.
const linger = 1s

pub data Timing { interval: Duration, timeout: Duration? }

fn pause(time: Duration) {
  if tasks.sleep(time) is not :woke { fail error.other("interrupted") }
}

type Sampler {
  tracker: Tracker,
  resting: Map<Int, Rest> = Map(),  // By pid, the processes that were asleep for their last sample.
  shells_read: Set<(List<Text>, Text?)> = Set(),  // By arguments and folder.
  known_scripts: Map<Int, KnownScripts> = Map(),  // By pid.
}

fn Sampler.read_harness_shell(edit self, sample: Sample) {
  if not interpreters.is_shell(sample.arguments) { return }
  shell = (sample.arguments, sample.folder)
  if @shells_read.has(shell) { return }
  @shells_read.add(shell)
  @tracker.note_redirections(redirections.written_for(sample))
}

fn Sampler.earlier_scripts(self, origin: Origin, pid: Int) -> KnownScripts? {
  if @known_scripts.get(pid) is some(own) { return own }
  :child_of(parent) = origin else return none
  @known_scripts.get(parent.pid)
}

// Samples a process, and returns it with its children. Most of a tree is waiting at any moment,
// and to skip those leaves time to catch the brief ones.
fn Sampler.visit(
  edit self,
  edit scope: Scope,
  edit owners: Owners,
  edit listed: Table,
  origin: Origin,
  pid: Int,
) -> (ProcessId, List<Int>)? {
  // The tracker is given every sample that's taken, and nothing else.
  claim before Tracker.observe(_, _, _, given) {
    last procfs.sample returned some(taken) and identical(taken, given)
  }

  claim after procfs.sample(_, _, _) returned some(_) { Tracker.observe called }

  // Each sample's owners are looked up before the next is taken, under the side that it was given.
  claim if succeeds {
    after Tracker.observe(_, _, _, given) returned user {
      any Owners.note(_, _, _, usage) returned _ {
        usage.files == tracker.uses_in(given).map(((_, file)) => file)
          and (usage.side is :harness) == (user is :harness)
      }
    }
  }

  // These are listed first, or a process could wake, change sides and start one under its old role.
  children: List<Int> = if @resting.has(pid) { procfs.read_children(pid) } else { [] }
  rest = procfs.rest(pid)
  if rest is some(now) and @resting.get(pid) == now { return (now.id, children) }

  _ = @resting.swap_remove(pid)
  sample = try procfs.sample(pid, rest, @earlier_scripts(origin, pid))
  @known_scripts[pid] = KnownScripts.of(sample)
  files = tracker.uses_in(sample).map(((_, file)) => file)
  scope.forget_replaced(files)
  user = @tracker.observe(scope, origin, sample)
  owners.note(edit listed, pid, Usage { files, side: side_for(user) })
  if user is :harness { @read_harness_shell(sample) }
  if rest is some(now) and sample.is_steady { @resting[pid] = now }
  (sample.id, sample.children)
}

// Samples the pending processes and their descendants, each parent before its children. Returns the
// pids of those that it found.
fn Sampler.sample_trees(
  edit self,
  edit scope: Scope,
  edit owners: Owners,
  edit listed: Table,
  edit pending: List<(Origin, Int)>,
) -> Set<Int> {
  var seen = Set<ProcessId>()
  while pending.pop() is some((origin, pid)) {
    (id, children) = @visit(edit scope, edit owners, edit listed, origin, pid) else continue
    seen.add(id)
    for child in children { pending.push((:child_of(id), child)) }
  }

  // A process that was missed this time may only be between programs.
  for id in @tracker.known_processes() {
    if not seen.has(id) and not procfs.exists(id) {
      @tracker.forget(id)
      _ = @resting.swap_remove(id.pid)
      _ = @known_scripts.swap_remove(id.pid)
    }
  }

  Set.of(seen.keys().map(id => id.pid))
}

type Watch {
  sampler: Sampler,
  owners: Owners,
  rounds: Int = 0,
  sweep_time: Duration = 0s,  // How long the last sweep of the owner table took.
  had_leftovers: Bool = false,
}

fn Watch.take_round(
  edit self,
  edit scope: Scope,
  edit listed: Table,
  take roots: List<(Origin, Int)>,
) {
  started = Clock.monotonic()
  @owners.during_round(edit listed, (edit owners, edit swept) => {
    @sweep_time = Clock.monotonic() - started
    @sampler.sample_trees(edit scope, edit owners, edit swept, edit roots)
  })

  @rounds += 1
}

// The sweep is part of the interval, so that it doesn't widen the gap between samples.
fn Watch.idle_time(self, interval: Duration) -> Duration { max(interval - @sweep_time, 0s) }

fn orphan_roots(job: Job) -> List<(Origin, Int)> {
  job.orphans().map(orphan => (Origin.orphan, orphan.id.pid))
}

fn Watch.follow(
  edit self,
  job: Job,
  edit scope: Scope,
  edit listed: Table,
  timing: Timing,
) -> Ending {
  claim if succeeds {
    result is :timed_out or (last Job.poll returned polled and polled == result)
  }

  deadline = Clock.monotonic() + (timing.timeout else forever)
  loop {
    @take_round(edit scope, edit listed, orphan_roots(job) + [(job.origin, job.pid)])
    _ = launch.reap_orphans()
    if job.poll() is some(ending) {
      @follow_leftovers(job, edit scope, edit listed, timing.interval)
      return ending
    }

    left = deadline - Clock.monotonic()
    if left <= 0s { return :timed_out }
    pause(min(@idle_time(timing.interval), left))
  }
}

fn Watch.follow_leftovers(
  edit self,
  job: Job,
  edit scope: Scope,
  edit listed: Table,
  interval: Duration,
) {
  deadline = Clock.monotonic() + linger
  while Clock.monotonic() < deadline {
    roots = orphan_roots(job)

    // One that has just exited may have left children that weren't listed.
    if not launch.reap_orphans() and roots.is_empty() { return }
    @take_round(edit scope, edit listed, roots)
    pause(min(@idle_time(interval), linger))
  }

  @had_leftovers = not job.orphans().is_empty()
}

fn Watch.as_try(self, command: Str, scope: Scope, ending: Ending, was_suspended: Bool) -> Try {
  kept = @sampler.tracker
  suspects = scope.software_among(kept.hidden_in_harness.keys())
  Try {
    command,
    ending,
    rounds: @rounds,
    saw_software: kept.saw_software,
    hidden_programs: kept.hidden_programs.union(Set.of(suspects)).keys(),
    had_leftovers: @had_leftovers,
    was_suspended,
    seen: kept.sightings(),
    owners: @owners,
  }
}

pub fn run(
  launcher: Launcher,
  command: Str,
  edit scope: Scope,
  edit listed: Table,
  timing: Timing,
) -> Try {
  // This is one try.
  claim Launcher.start.calls.size <= 1
  claim if succeeds { result.command == command }

  // However the watching ends, the command and what it left running are stopped.
  claim after Launcher.start returned _ { Job.stop called }

  // A command that failed can't be passed on as one that succeeded.
  claim if succeeds {
    last Watch.follow returned ending and result.ending == ending
  }

  // A try is marked just if a signal was waiting once all of the watching was over.
  claim if succeeds {
    after Watch.follow returned _ {
      last SignalQueue.next returned signal and result.was_suspended == (signal is not none)
    }
  }

  // What's returned is just what the tracker kept, under this command's name.
  claim if succeeds {
    last Tracker.sightings(kept) returned seen
      and result.seen == seen
      and result.saw_software == kept.saw_software
      and last Scope.software_among(_, names) returned suspects
      and names == kept.hidden_in_harness.keys()
      and result.hidden_programs == kept.hidden_programs.union(Set.of(suspects)).keys()
  }

  claim if succeeds {
    last Watch.as_try(kept, _, _, _, _) returned _ and identical(result.owners, kept.owners)
  }

  claim if succeeds {
    every seen in result.seen { seen.command == command }
  }

  var watch = Watch {
    sampler: Sampler { tracker: Tracker.new(command, procfs.own_modules()) },
    owners: Owners.begin_try(edit listed),
  }

  // The command's own shell may hand over before a sample sees it.
  watch.sampler.tracker.note_redirections(redirections.written_in(command, "."))

  // SIGSTOP can't be caught, but the SIGCONT that ends a suspension can.
  (ending, was_suspended) = sockets.receive_signals([:cont], signals => {
    job = launcher.start(command, scope)
    ended = watch.follow(job, edit scope, edit listed, timing) catch e {
      as_cleanup(() => job.stop())
      fail e
    }

    was_resumed = signals.next(wait: 0s) is not none
    as_cleanup(() => job.stop())
    (ended, was_resumed)
  })

  watch.as_try(command, scope, ending, was_suspended)
}
