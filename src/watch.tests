import system { FakeDisk }
import ./kernel { Action, Event, Kernel, World }
import ./scope { Side }
import ./sightings { Sighting, User }

with Fs, Disk, FileInfo, FileControl = FakeDisk.new()

data Outcome { world: World, seen: List<Sighting> }

fn paths_of(seen: [Sighting]) -> Set<Text> { Set.of(seen.map(each => each.file.path)) }

// Samples until each batch of events is over, and then twice more while its processes rest.
fn watched(first: Side, has_preload: Bool, batches: [List<Event>]) -> Outcome {
  var model = Kernel { world: World.new(first, has_preload) }
  var named = Scope.new()
  with Disk, FileInfo = edit model {
    named.add_path(:software, "/software")
    named.add_path(:harness, "/stand_in")
  }

  var listed = Table.locate([])
  var watch = Watch {
    sampler: Sampler { tracker: Tracker.new("make check") },
    owners: Owners.begin_try(edit listed),
  }

  origin: Origin = if first is :software { :direct } else { :shell }
  for batch in batches {
    model.pending = batch
    var quiet_rounds = 0
    while quiet_rounds < 2 {
      if model.pending.is_empty() { quiet_rounds += 1 }
      roots = model.world.orphans().map(pid => (Origin.orphan, pid)) + [(origin, 1)]
      with Fs, Disk, FileInfo = edit model { watch.take_round(edit named, edit listed, roots) }
      model.note_seen(paths_of(watch.sampler.tracker.sightings()))
    }
  }

  Outcome { world: model.world, seen: watch.sampler.tracker.sightings() }
}

fn Outcome.users_of(self, path: Str) -> List<User> {
  @seen.filter(each => each.file.path == path).map(each => each.user)
}

// The harness's files that count against the package.
fn Outcome.blamed(self) -> List<Text> {
  harness_files = @world.uses.filter(use => use.side == :harness).map(use => use.path)
  harness_files.filter(path => @users_of(path).has(:software))
}

// The software's files that were seen, but only as the harness's.
fn Outcome.excused(self) -> List<Text> {
  software_files = @world.uses.filter(use => use.side == :software).map(use => use.path)
  software_files.filter(path => @users_of(path) == [:harness])
}

// The files that stayed in use for a whole round, and weren't seen.
fn Outcome.missed(self) -> List<Text> { @world.files_in_use().difference(paths_of(@seen)).keys() }

test "whenever the reads fall, no file lands on the wrong side, and none that lasts is missed" (
  first: Side,
  has_preload: Bool,
  events: List<Event>,
) {
  outcome = watched(first, has_preload, [events])
  expect outcome.blamed() == []
  expect outcome.excused() == []
  expect outcome.missed() == []
}

fn Outcome.expect_true_users(self) {
  for use in @world.uses {
    users = @users_of(use.path)
    if use.side == :harness {
      expect users.all(user => user is :harness | :unsure(:preloaded))
    } else {
      expect users.has(if use.is_preloaded { :unsure(:preloaded) } else { :software })
    }
  }
}

test "if every step is seen, just the software's files count, unless there's a preload" (
  first: Side,
  has_preload: Bool,
  events: List<Event>,
) {
  set_time_limit(120s)
  outcome = watched(first, has_preload, [List<Event>()] + events.map(event => [event]))
  outcome.expect_true_users()
}

const hurried_actions: List<Action> = [
  :fork,
  :run(:software),
  :run_script(:software),
  :run(:stand_in),
  :run(:other),
  :start_retitling,
  :open,
  :redirect_input,
  :exit,
]

// A round of one process takes fewer reads than this, even if it's sampled in full.
const reads_in_round = 40

test "the sampler may be held up at any read, while a process takes any three steps" {
  set_time_limit(120s)
  first = each(Side.all)
  burst = [each(hurried_actions), each(hurried_actions), each(hurried_actions)]

  // The last step is the child's, if there is one.
  var events = List.filled_by(3, at => Event { reads: 0, process: u8(at / 2), action: burst[at] })
  for reads in 0..reads_in_round {
    events[0].reads = u8(reads)
    waking = Event { reads: 0, process: 0, action: :load }
    for batch in [events, [waking] + events] {
      outcome = watched(first, has_preload: false, [[], batch])
      expect (reads, outcome.blamed(), outcome.excused(), outcome.missed()) == (reads, [], [], [])
    }
  }
}

const module_actions: List<Action> = [
  :set_module,
  :run(:software),
  :run(:stand_in),
  :run_perl(:software),
  :run_perl(:other),
]

test "whoever sets a module and whatever then runs, just the harness's puts uses in doubt" {
  first = each(Side.all)
  actions = [
    :set_module,
    each(module_actions),
    each(module_actions),
    each(module_actions),
    Action.load,
  ]
  outcome = watched(
    first,
    has_preload: false,
    [List<Event>()] + actions.map(action => [Event { reads: 0, process: 0, action }]),
  )
  outcome.expect_true_users()
}
