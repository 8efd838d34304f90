import ./samples { Descriptor, Script }

type Name = shell | tool | own_library | stub | helper | library | words

fn file_of(name: Name) -> File {
  File { path: "/{name.name}", id: FileId { device: 1, inode: Int(name) } }
}

fn script_of(name: Name) -> Script {
  Script { written_path: "./{name.name}", file: file_of(name) }
}

fn test_scope() -> Scope {
  var named = Scope.new()
  named.add_file(:software, file_of(:tool).path)
  named.add_file(:software, file_of(:own_library).path)
  named.add_file(:harness, file_of(:stub).path)
  named
}

fn id_of(pid: Int) -> ProcessId { ProcessId { pid, started: 0 } }

fn under(pid: Int) -> Origin { :child_of(id_of(pid)) }

fn running(pid: Int, program: Name, children: [Int] = []) -> Sample {
  Sample { id: id_of(pid), arguments: [program.name], program: file_of(program), children }
}

fn Sample.holding(self, number: Int, name: Name) -> Sample {
  Sample { ..self, open: @open + [Descriptor { number, file: file_of(name) }] }
}

fn Sample.loading(self, name: Name) -> Sample { Sample { ..self, loaded: [file_of(name)] } }

fn track(samples: [(Origin, Sample)]) -> Tracker {
  var tracker = Tracker.new("make check")
  for (origin, sample) in samples { _ = tracker.observe(test_scope(), origin, sample) }
  tracker
}

// The harness's shell has put words on its input, and is about to become the software.
fn redirecting() -> (Origin, Sample) { (:shell, running(1, :shell).holding(0, :words)) }

fn Tracker.users_of(self, name: Name) -> List<User> {
  @sightings().filter(each => each.file == file_of(name)).map(each => each.user)
}

test "what the software starts is the software, even once it's an orphan" {
  tracker = track([
    (:shell, running(1, :shell, [2])),
    (under(1), running(2, :tool)),
    (under(1), running(2, :tool, [3])),
    (under(2), running(3, :helper)),
    (:orphan, running(3, :helper).loading(:library)),
  ])

  expect tracker.users_of(:shell) == [:harness]
  expect tracker.sightings().filter(each => each.is_own_file).map(each => each.file)
    == [file_of(:tool)]
  expect tracker.users_of(:helper) == [:software]
  expect tracker.sightings().last() == Sighting {
    user: :software,
    use: :loaded,
    file: file_of(:library),
    pid: 3,
    arguments: ["helper"],
    command: "make check",
  }
}

test "the software's script needs its interpreter, and a script that it runs is a dependency" {
  tracker = track([
    (:shell, Sample { ..running(1, :shell), scripts: [script_of(:tool)] }),
    (under(1), Sample { ..running(2, :shell), scripts: [script_of(:helper)] }),
  ])

  expect tracker.users_of(:shell) == [:software]
  expect tracker.users_of(:helper) == [:software]
  expect track([(:shell, Sample { ..running(1, :tool), scripts: [script_of(:stub)] })]).saw_software
}

test "a pid that's used again doesn't keep its role" {
  again = Sample { ..running(2, :helper), id: ProcessId { pid: 2, started: 9 } }
  tracker = track([(:shell, running(1, :shell)), (under(1), running(2, :tool)), (under(1), again)])
  expect tracker.users_of(:helper) == [:harness]
}

test "a file that's open on arrival doesn't count, whatever its number becomes" {
  moved = (Origin.shell, running(1, :tool).holding(9, :words))
  arriving = (Origin.shell, running(1, :tool).holding(3, :words))
  harness = (Origin.shell, running(1, :shell).holding(3, :words))
  expect track([arriving, moved]).users_of(:words) == [:unsure(:handed_over)]
  expect track([harness, arriving]).users_of(:words) == [:harness]
  expect track([harness, arriving, moved]).users_of(:words) == [:harness, :unsure(:handed_over)]
  expect track([redirecting(), (:shell, running(1, :tool).holding(0, :words)), moved])
      .users_of(:words)
    == [:harness]
}

test "a file that the harness has open too is unsure, unless the software inherited just that" {
  shell = running(1, :shell)
  holding = shell.holding(3, :words)
  arriving = running(3, :tool).holding(3, :words)
  samples: List<(Origin, Sample)> = each(
    [(:shell, shell), (under(1), running(2, :helper).holding(3, :words)), (under(1), arriving)],
    [(:shell, holding), (:shell, shell), (under(1), arriving)],
    [(:shell, Sample { ..holding, closed_on_exec: Set.of([3]) }), (under(1), arriving)],
    [(:shell, holding), (under(1), arriving.holding(4, :words))],
  )

  expect track(samples).users_of(:words) == [:harness, :unsure(:handed_over)]
}

test "an unsteady sample may have missed what was handed over" {
  later = (Origin.shell, running(1, :tool).holding(3, :words))
  unsteady = Sample { ..running(1, :tool), is_steady: false }
  expect track([(:shell, unsteady), later]).users_of(:words) == [:unsure(:handed_over)]
  expect track([(:shell, running(1, :tool)), later]).users_of(:words) == [:software]
}

test "an unsteady sample may have missed a child that was there on arrival" {
  tracker = track([
    (:shell, Sample { ..running(1, :tool), is_steady: false }),
    (:shell, running(1, :tool, [2])),
    (under(1), running(2, :helper)),
  ])

  expect tracker.users_of(:helper) == [:unsure(:early_child)]
}

test "the harness can't have redirected a file that a steady sample shows it to have closed" {
  is_steady = each(true, false)
  tracker = track([
    redirecting(),
    (:shell, Sample { ..running(1, :shell), is_steady }),
    (under(1), running(2, :tool).holding(0, :words)),
  ])

  expect tracker.users_of(:words).has(:unsure(:handed_over)) == is_steady
}

test "a file that the software arrived without counts, even at the harness's number for it" {
  number = each(0, 3)
  tracker = track([
    (:shell, running(1, :shell).holding(number, :words)),
    (under(1), running(2, :tool)),
    (under(1), running(2, :tool).holding(number, :words)),
  ])

  expect tracker.users_of(:words) == [:harness, :software]
}

test "a line of the harness doesn't excuse the same line in the software" {
  var tracker = track([(:shell, running(1, :tool))])
  tracker.note_redirections([Redirection { program: "helper", file: file_of(:words).id }])
  _ = tracker.observe(test_scope(), under(1), running(2, :helper).holding(0, :words))
  expect tracker.users_of(:words) == [:software]
}

test "a busy shell may have hidden a file that was handed over, but not a child" {
  tracker = track([
    (:shell, Sample { ..running(1, :tool), is_busy_shell: true }),
    (:shell, running(1, :tool, [2]).holding(0, :words)),
    (under(1), running(2, :helper)),
  ])

  expect tracker.users_of(:words) == [:unsure(:handed_over)]
  expect tracker.users_of(:helper) == [:software]
}

test "a library that the loader had open on arrival still counts" {
  tracker = track([(:shell, running(1, :tool).holding(3, :library).loading(:library))])
  expect tracker.users_of(:library).has(:software)
}

test "a child that was there on arrival doesn't count, unless there was no harness" {
  samples = [(Origin.shell, running(1, :tool, [2])), (under(1), running(2, :helper))]
  expect track(samples).users_of(:helper) == [:unsure(:early_child)]
  expect track([(:direct, samples[0].1), samples[1]]).users_of(:helper) == [:software]
}

test "a child that was there on arrival inherits the harness's redirection" {
  tracker = track([
    redirecting(),
    (:shell, running(1, :tool, [2]).holding(0, :words)),
    (under(1), running(2, :helper).holding(0, :words)),
  ])

  expect tracker.users_of(:words) == [:harness]
}

test "a child or an orphan inherits the software's copy of a stream, but may have opened another" {
  software = (Origin.shell, running(1, :tool, [2]).holding(0, :words).holding(3, :words))
  (origin, doubt) =
    each((under(1), User.unsure(:early_child)), (Origin.orphan, User.unsure(:orphan)))
  helper = Sample { ..running(2, :helper).holding(0, :words), mapped: [file_of(:words)] }
  expect track([redirecting(), software, (origin, helper.holding(3, :words))]).users_of(:words)
    == [:harness]
  expect track([redirecting(), software, (origin, helper.holding(4, :words))]).users_of(:words)
    == [:harness, doubt]
  expect track([redirecting(), software, (origin, helper.holding(1, :library))]).users_of(:library)
    == [doubt]
}

test "an orphan's child inherits a stream that the orphan has since closed" {
  tracker = track([
    redirecting(),
    (:shell, running(1, :tool).holding(0, :words)),
    (:orphan, running(2, each(Name.helper, Name.tool), [3])),
    (under(2), running(3, :helper).holding(0, :words)),
  ])

  expect tracker.users_of(:words) == [:harness]
}

test "a stream is unsure on arrival, unless the harness that started the software had its file" {
  arriving = running(2, :tool).holding(each(0..=2), :words)
  expect track([(:shell, arriving)]).users_of(:words) == [:unsure(:handed_over)]
  parent = running(1, :shell).holding(each(0, 5), :words)
  expect track([(:shell, parent), (under(1), arriving)]).users_of(:words) == [:harness]
}

test "a stream is the harness's if one of its lines redirects that file to that program" {
  (program, name) = (each("tool", "sort"), each(Name.words, Name.library))
  script = Sample { ..running(1, :shell), scripts: [script_of(:tool)] }
  arriving = each(running(1, :tool), script)
  var tracker = Tracker.new("make check")
  tracker.note_redirections([Redirection { program, file: file_of(name).id }])
  _ = tracker.observe(test_scope(), :shell, arriving.holding(0, :words))
  user: User = if program == "tool" and name is :words { :harness } else { :unsure(:handed_over) }
  expect tracker.users_of(:words) == [user]
}

test "the input that the harness's shell gave itself is passed on" {
  tracker = track([
    redirecting(),
    (under(1), running(2, :tool, [3]).holding(0, :words)),
    (under(2), running(3, :helper).holding(0, :words)),
  ])

  expect tracker.users_of(:words) == [:harness]
}

test "a script may have set the harness's input aside by the time that it's first seen" {
  script = Sample { ..running(2, :shell), arguments: ["sh"], scripts: [script_of(:tool)] }
  set_aside = script.holding(0, :library).holding(11, :words)
  tracker = track([
    redirecting(),
    (
      under(1),
      each(
        set_aside,
        Sample { ..script, is_steady: false },
        Sample { ..script, is_busy_shell: true },
      ),
    ),
    (under(1), set_aside),
    (under(1), script.holding(0, :words)),
  ])

  expect tracker.users_of(:words) == [:harness]
  expect tracker.users_of(:library) == [:unsure(:handed_over)]
}

test "a shell in doubt may set the harness's input aside for its own" {
  script = Sample { ..running(2, :shell), arguments: ["sh"] }
  tracker = track([
    redirecting(),
    (:shell, running(1, :tool, [2]).holding(0, :words)),
    (under(1), script.holding(0, :library).holding(11, :words)),
  ])

  expect tracker.users_of(:words) == [:harness]
  expect tracker.users_of(:library) == [:unsure(:early_child)]
}

test "a stand-in that the software runs is the harness, with all that it uses" {
  tracker = track([(:direct, running(1, :tool)), (under(1), running(2, :stub).loading(:library))])
  expect tracker.users_of(:library) == [:harness]
  expect track([(:direct, running(1, :tool).holding(3, :stub))]).users_of(:stub) == [:harness]
}

test "orphans, preloads and shared processes are unsure" {
  preloaded = Sample { ..running(1, :tool).loading(:library), has_preload: true }
  origin = each(Origin.shell, Origin.direct)
  expect track([(origin, preloaded)]).users_of(:library) == [:unsure(:preloaded)]
  expect track([(:orphan, running(5, :helper))]).users_of(:helper) == [:unsure(:orphan)]
  expect track([(:shell, running(1, :helper).loading(:own_library))]).users_of(:helper)
    == [:unsure(:shared_process)]
}

test "a hidden process is noted unless it's the harness's" {
  hidden = Sample { id: id_of(2), arguments: ["sudo"], is_hidden: true }
  expect track([(:direct, running(1, :tool)), (under(1), hidden)]).hidden_programs.has("sudo")
  expect track([(:shell, running(1, :shell)), (under(1), hidden)]).hidden_programs.is_empty()
}

test "a descriptor that the harness left open isn't its own once the software has closed it" {
  tracker = track([
    (:shell, running(1, :shell).holding(3, :words)),
    (:shell, running(1, :tool).holding(3, :words)),
    (:shell, running(1, :tool)),
    (:shell, running(1, :tool).holding(3, :words)),
  ])

  expect tracker.users_of(:words) == [:harness, :unsure(:handed_over)]
}

type Glimpse = held | closed | unsteady

test "an inherited descriptor is the harness's just until a steady sample lacks it" (
  glimpses: List<Glimpse>,
) {
  var samples: List<(Origin, Sample)> = [
    (:shell, running(1, :shell).holding(3, :words)),
    (:shell, running(1, :tool).holding(3, :words)),
  ]

  closed_at = glimpses.find(:closed) else glimpses.size
  for at, glimpse in glimpses {
    seen = Sample { ..running(1, :tool), is_steady: glimpse is not :unsteady }
    samples.push((:shell, if glimpse is :held { seen.holding(3, :words) } else { seen }))

    // This child was started just before that sample.
    if at <= closed_at {
      samples.push((under(1), running(at + 2, :helper).holding(3, :words)))
    }
  }

  is_reopened = glimpses[closed_at..].has(:held)
  expect (track(samples).users_of(:words) != [:harness]) == is_reopened
}

// A model of a tree of processes, which knows who really ran and opened each file. Each file is
// used once, so it has one true user. Unlike the model in kernel.tests, it hands the tracker whole
// samples, with no sampler between. So it checks the tracker alone, that exactly the software's
// files count, and what becomes of a redirection that only a shell line shows.
type Step =
  | fork(u8)
  | run_software(u8)
  | run_other(u8)
  | open(u8)
  | redirect_input(u8)
  | load(u8)
  | close(u8)
  | exit(u8)
  | sample

data Member { sample: Sample, parent: Int?, is_software: Bool }

data Tree {
  members: List<Member> = [Member { sample: running(1, :shell), parent: none, is_software: false }],
  last_pid: Int = 1,
  last_inode: Int = 100,
  software_files: Set<File> = Set(),
}

fn Tree.new_file(edit self, at: Int) -> File {
  @last_inode += 1
  file = File { path: "/{@last_inode}", id: FileId { device: 1, inode: @last_inode } }
  if @members[at].is_software { @software_files.add(file) }
  file
}

fn Tree.exec(edit self, at: Int, program: File) {
  @members[at].sample.program = program
  @members[at].sample.loaded = []
}

fn Tree.apply(edit self, step: Step) {
  size = @members.size
  match step {
    :fork(n) => {
      @last_pid += 1
      parent = @members[Int(n) % size]
      sample = Sample { ..parent.sample, id: id_of(@last_pid) }
      @members.push(Member { ..parent, sample, parent: parent.sample.id.pid })
    }
    :run_software(n) => {
      @exec(Int(n) % size, file_of(:tool))
      @members[Int(n) % size].is_software = true
      @software_files.add(file_of(:tool))
    }
    :run_other(n) => {
      program = @new_file(Int(n) % size)
      @exec(Int(n) % size, program)
    }
    :open(n) => {
      file = @new_file(Int(n) % size)
      edit open = @members[Int(n) % size].sample.open
      open.push(Descriptor { number: open.size + 2, file })
    }
    :redirect_input(n) => {
      file = @new_file(Int(n) % size)
      edit sample = @members[Int(n) % size].sample
      sample.open.retain(each => each.number != 0)
      sample.open.push(Descriptor { number: 0, file })
    }
    :load(n) => {
      file = @new_file(Int(n) % size)
      @members[Int(n) % size].sample.loaded.push(file)
    }
    :close(n) => _ = @members[Int(n) % size].sample.open.pop()
    :exit(n) => if size > 1 { _ = @members.remove(Int(n) % size) }
    :sample => {}
  }
}

// Parents come before their children in the list.
fn Tree.show(self, edit tracker: Tracker) {
  for member in @members {
    pid = member.sample.id.pid
    children = @members.filter(other => other.parent == pid).map(other => other.sample.id.pid)
    origin: Origin = match member.parent {
      none => :shell
      some(parent) if @members.any(other => other.sample.id.pid == parent) => under(parent)
      some(_) => :orphan
    }

    _ = tracker.observe(test_scope(), origin, Sample { ..member.sample, children })
  }
}

fn Tracker.counted(self) -> Set<File> {
  Set.of(@sightings().filter(each => each.user is :software).map(each => each.file))
}

test "whenever the samples fall, none of the harness's files counts" (steps: List<Step>) {
  var tree = Tree {}, tracker = Tracker.new("make check")
  for step in steps {
    tree.apply(step)
    if step is :sample { tree.show(edit tracker) }
  }

  tree.show(edit tracker)
  expect tree.software_files.has_all(tracker.counted())
}

test "if samples miss nothing, just the software's files count" (steps: List<Step>) {
  var tree = Tree {}, tracker = Tracker.new("make check")
  for step in steps {
    tree.show(edit tracker)
    tree.apply(step)
  }

  tree.show(edit tracker)
  expect tracker.counted() == tree.software_files
}

// Follows the software from when the harness starts it. The first sample may come late, but the
// software hasn't ended or handed over by then, and still has the files that it started with.
fn track_from(start: Sample, steps: [Step]) -> Tracker {
  var tree = Tree { members: [Member { sample: start, parent: none, is_software: true }] }
  var tracker = Tracker.new("make check")
  tracker.note_redirections([Redirection { program: "tool", file: file_of(:words).id }])
  for step in steps {
    before = tree
    tree.apply(step)
    first = tree.members[0].sample
    is_as_started = first.id == start.id
      and not (step is :run_software(n) | :run_other(n) and Int(n) % before.members.size == 0)
      and start.open.all(each => first.open.has(each))
    if step is :sample or not (is_as_started or tracker.saw_software) { before.show(edit tracker) }
  }

  tree.show(edit tracker)
  tracker
}

type Stream = Int where 0 <= it <= 2

test "whatever the software goes on to do, just what was redirected to it is the harness's" (
  stream: Stream,
  steps: List<Step>,
) {
  tracker = track_from(running(1, :tool).holding(stream, :words), steps)
  expect tracker.users_of(:words) == [:harness]
  expect tracker.sightings().count(each => each.user is :harness) == 1
}

test "if nothing was redirected to the software, nothing is the harness's" (steps: List<Step>) {
  tracker = track_from(running(1, :tool).holding(10, :tool), steps)
  expect tracker.sightings().all(each => each.user is not :harness)
}
