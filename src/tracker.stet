// Decides, from the samples of one command's processes, on whose behalf each file was used.
import ./files { File, FileId }
import ./procfs { Descriptor, ProcessId, Sample }
import ./scope { Scope, Side }
import ./sightings { Sighting, Use, User }

// Where a process was found.
pub type Origin =
  | shell   // It's the shell that was started for the command.
  | direct  // It was started as the software, with no harness in between.
  | child_of(ProcessId)
  | orphan

// What's remembered of a process between samples, since its ancestors may be gone by the next.
data Role {
  user: User,
  // An exec keeps a process's open files and children. So those that it has when it's first seen
  // as the software may be left from its time in the harness.
  handed_files: Set<FileId> = Set(),
  early_children: Set<Int> = Set(),
  has_harness_preload: Bool = false,
  is_arriving: Bool = false,  // No steady sample has completed those two sets yet.
  // The standard streams that the harness redirected, and the software's copies of them.
  redirections: Set<Descriptor> = Set(),
  is_orphaned: Bool = false,  // It or an ancestor had lost its parent when it was first seen.
}

// Whoever a process is put down to, its streams came from the same place.
fn Role.changed_to(self, user: User) -> Role {
  Role { user, redirections: @redirections, is_orphaned: @is_orphaned }
}

fn Role.for_child(self, pid: Int) -> Role {
  if @early_children.has(pid) { return @changed_to(:unsure(:early_child)) }
  Role {
    ..@changed_to(@user),
    handed_files: @handed_files,
    has_harness_preload: @has_harness_preload,
  }
}

// Returns the files that the process holds by a redirection, and can't have opened itself as well.
fn Role.redirected_files(self, sample: Sample) -> Set<FileId> {
  var found = Set.of(sample.open.filter(each => @redirections.has(each)).map(each => each.file.id))
  for each in sample.open {
    if not @redirections.has(each) { _ = found.swap_remove(each.file.id) }
  }

  found
}

pub type Tracker {
  command: Text,
  roles: Map<ProcessId, Role> = Map(),
  harness_files: Set<FileId> = Set(),     // The harness is known to have opened these.
  redirections: Set<Descriptor> = Set(),  // All that the software got, which an orphan may inherit.
  first_sightings: Map<(User, File), Sighting> = Map(),
  pub readonly saw_software: Bool = false,
  pub readonly hidden_programs: Set<Text> = Set(),  // These may have used files for the software.
}

pub fn Tracker.new(command: Str) -> Tracker { Tracker { command } }

// A parent's sample has to be given before its children's.
pub fn Tracker.observe(edit self, scope: Scope, origin: Origin, sample: Sample) {
  before = @roles.get(sample.id) else @first_role(origin, sample)
  var role = next_role(scope, before, sample)
  if role.is_arriving {
    role.handed_files.extend(sample.open.map(each => each.file.id))
    role.early_children.extend(sample.children)
    role.is_arriving = not sample.is_steady
  }

  role.redirections = @next_redirections(before, role.user, sample)
  if role.user is :software { @redirections.add_all(role.redirections) }
  for each in sample.open {
    if role.user is :harness or role.redirections.has(each) { @harness_files.add(each.file.id) }
  }

  if role.user is :software { @saw_software = true }
  if sample.is_hidden and role.user is not :harness { @hidden_programs.extend(sample.arguments) }
  redirected = role.redirected_files(sample)
  for (use, file) in uses_in(sample) {
    side = scope.side_of(file)
    is_harness_file = side == :harness or (use is :opened | :mapped and redirected.has(file.id))
    user: User = if is_harness_file {
      :harness
    } else {
      user_of(role, use, file.id, @harness_files)
    }

    @record(user, use, file, sample, is_own_file: side == :software)
  }

  @roles[sample.id] = role
}

fn Tracker.first_role(self, origin: Origin, sample: Sample) -> Role {
  match origin {
    :shell => Role { user: :harness }
    :orphan => Role { user: :unsure(:orphan), is_orphaned: true }
    :direct => Role { user: :software, has_harness_preload: sample.has_preload }
    :child_of(id) => {
      parent = @roles.get(id) else panic("a parent is observed before its children")
      parent.for_child(sample.id.pid)
    }
  }
}

fn runs(side: Side, scope: Scope, sample: Sample) -> Bool {
  (sample.program is some(program) and scope.side_of(program) == side)
    or (sample.script is some(script) and scope.side_of(script) == side)
}

// If the software is an interpreter, it's still the software while it runs a test's script.
fn side_running(scope: Scope, sample: Sample) -> Side? {
  if runs(:software, scope, sample) { return :software }
  if runs(:harness, scope, sample) { :harness } else { none }
}

// A process keeps its role through other programs, until it runs one that the maintainer named.
fn next_role(scope: Scope, before: Role, sample: Sample) -> Role {
  // The only way to become the software is to run it, and what it arrives with is then set aside.
  claim if result.user is :software and before.user is not :software {
    runs(:software, scope, sample) and result.is_arriving
  }

  side = side_running(scope, sample)
  if before.user is :software and side != :harness { return before }
  if side == :software {
    return Role {
      ..before.changed_to(:software),
      has_harness_preload: sample.has_preload,
      is_arriving: true,
    }
  }

  if sample.loaded.any(file => scope.side_of(file) == :software) {
    return before.changed_to(:unsure(:shared_process))
  }

  if side == :harness { before.changed_to(:harness) } else { before }
}

fn is_harness_stream(before: Role, user: User, sample: Sample, held: Descriptor) -> Bool {
  is_in_doubt = held.number == 0 and sample.has_own_input and user is not :harness
  if is_in_doubt { before.redirections.has(held) } else { held.number <= 2 }
}

// A process has the harness's streams until it leaves the harness. Later ones are its own doing.
fn Tracker.next_redirections(self, before: Role, user: User, sample: Sample) -> Set<Descriptor> {
  given = if before.user is :harness {
    Set.of(sample.open.filter(each => is_harness_stream(before, user, sample, each)))
  } else if before.is_orphaned {
    before.redirections.union(Set.of(sample.open.filter(each => @redirections.has(each))))
  } else {
    before.redirections
  }

  copies = sample.open.filter(each => {
    given.any(stream => stream.file == each.file)
      and (user is :software or sample.may_save_at(each.number))
  })

  given.union(Set.of(copies))
}

fn uses_in(sample: Sample) -> List<(Use, File)> {
  var found = List<(Use, File)>()
  if sample.program is some(file) { found.push((:executed, file)) }
  if sample.script is some(file) { found.push((:executed, file)) }
  for file in sample.loaded { found.push((:loaded, file)) }
  for file in sample.mapped { found.push((:mapped, file)) }
  for each in sample.open { found.push((:opened, each.file)) }
  found
}

fn user_of(role: Role, use: Use, file: FileId, harness_files: Set<FileId>) -> User {
  // Nothing counts but what the software's own process uses, and not a file that it was handed.
  claim if result is :software { role.user is :software }
  claim if role.handed_files.has(file) and use is :opened | :mapped { result is not :software }

  if role.user is not :software or use is :executed { return role.user }

  // The loader has each library open for a moment, so one that's loaded wasn't handed over.
  if use is not :loaded and role.handed_files.has(file) {
    return if harness_files.has(file) { :harness } else { :unsure(:handed_over) }
  }

  if role.has_harness_preload { :unsure(:preloaded) } else { :software }
}

// Keeps one sighting of each file by each user: the first of the most telling kind.
fn Tracker.record(edit self, user: User, use: Use, file: File, sample: Sample, is_own_file: Bool) {
  if @first_sightings.get((user, file)) is some(earlier) and Int(earlier.use) <= Int(use) { return }
  @first_sightings[(user, file)] = Sighting {
    user,
    use,
    file,
    pid: sample.id.pid,
    arguments: sample.arguments,
    command: @command,
    is_own_file,
  }
}

pub fn Tracker.sightings(self) -> List<Sighting> { @first_sightings.values() }

pub fn Tracker.known_processes(self) -> List<ProcessId> { @roles.keys() }

pub fn Tracker.forget(edit self, id: ProcessId) { _ = @roles.swap_remove(id) }
