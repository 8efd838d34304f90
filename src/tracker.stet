// Decides, from the samples of one command's processes, on whose behalf each file was used.
import ./files { File, FileId }
import ./preloads
import ./redirections { Redirection }
import ./samples { Descriptor, Module, ProcessId, Sample }
import ./scope { Scope, Side }
import ./sightings { Sighting, Use, User }

// Where a process was found.
pub type Origin =
  | shell   // It's the shell that was started for the command.
  | direct  // It was started as the software, with no harness in between.
  | child_of(ProcessId)
  | orphan

// What's remembered of a process between samples, since its ancestors may be gone by the next.
data Role {
  user: User,
  // An exec keeps a process's open files and children. So those that it has when it's first seen
  // as the software may be left from its time in the harness.
  handed_files: Set<FileId> = Set(),
  early_children: Set<Int> = Set(),
  has_harness_preload: Bool = false,
  // Those in its variables that the harness may have put there.
  harness_modules: Set<Module> = Set(),
  // No sample has completed those two sets yet.
  may_hide_files: Bool = false,
  may_hide_children: Bool = false,
  // What it or its parent had open when last seen in the harness, and so may have redirected.
  held_files: Set<FileId> = Set(),
  // The standard streams that the harness redirected, and the software's copies of them.
  streams: Set<Descriptor> = Set(),
  // The descriptors that the harness leaves open across an exec, or left open for this process.
  left_open: Set<Descriptor> = Set(),
  just_closed: Set<Descriptor> = Set(),  // It had these at the sample before, so a new child may.
  is_orphaned: Bool = false,  // It or an ancestor had lost its parent when it was first seen.
}

// Whoever a process is put down to, its descriptors came from the same place.
fn Role.changed_to(self, user: User) -> Role {
  Role {
    user,
    harness_modules: @harness_modules,
    held_files: @held_files,
    streams: @streams,
    left_open: @left_open,
    is_orphaned: @is_orphaned,
  }
}

fn Role.for_child(self, pid: Int) -> Role {
  left_open = @left_open.union(@just_closed)
  if @early_children.has(pid) {
    return Role { ..@changed_to(:unsure(:early_child)), left_open }
  }

  Role {
    ..@changed_to(@user),
    left_open,
    handed_files: @handed_files,
    has_harness_preload: @has_harness_preload,
  }
}

fn Role.is_from_harness(self, held: Descriptor) -> Bool {
  @streams.has(held) or @left_open.has(held)
}

// Returns the files that the process got from the harness, and can't have opened itself as well.
fn Role.inherited_files(self, sample: Sample) -> Set<FileId> {
  claim every id in result {
    any held in sample.open { held.file.id == id and @is_from_harness(held) }
  }

  given = files_in(sample.open.filter(each => @is_from_harness(each)))
  given.difference(files_in(sample.open.filter(each => not @is_from_harness(each))))
}

fn files_in(open: [Descriptor]) -> Set<FileId> { Set.of(open.map(each => each.file.id)) }

pub type Tracker {
  command: Text,
  first_modules: Set<Module>,  // Those in the variables that the command was started with.
  has_harness: Bool = true,    // A command of its own has none until it runs a stand-in.
  roles: Map<ProcessId, Role> = Map(),
  // All that the software got, which an orphan may inherit.
  given_streams: Set<Descriptor> = Set(),
  redirections: Set<Redirection> = Set(),  // The harness's shell lines ask for these.
  first_sightings: Map<(User, File), Sighting> = Map(),
  pub readonly saw_software: Bool = false,
  pub readonly hidden_programs: Set<Text> = Set(),    // These may have used files for the software.
  pub readonly hidden_in_harness: Set<Text> = Set(),  // These may have become the software unseen.
  samples: ProofOnly<List<Sample>> = proof_only([]),  // All that it has observed.
  // The files that a process of the harness was seen with, or that one of its lines redirects.
  harness_files: ProofOnly<List<FileId>> = proof_only([]),
}
  // A sighting's process and file come from one real sample of this command.
  claim every key, sighting in @first_sightings {
    key == (sighting.user, sighting.file)
      and sighting.command == @command
      and any sample in @samples { is_from(sighting, sample) }
  }

  // However long a process's command line is, each of its sightings stays small.
  claim every _, sighting in @first_sightings { sightings.is_brief(sighting.arguments) }

  // No descriptor is put down to the harness without a sign that the harness had its file.
  claim every _, role in @roles { role.is_sound(@harness_files) }
  claim every held in @given_streams { @harness_files.has(held.file.id) }
  claim every redirection in @redirections { @harness_files.has(redirection.file) }

spec fn Role.is_sound(self, harness_files: [FileId]) -> Bool {
  (every id in @held_files { harness_files.has(id) })
    and (every held in @streams { harness_files.has(held.file.id) })
    and (every held in @left_open { harness_files.has(held.file.id) })
    and (every held in @just_closed { harness_files.has(held.file.id) })
    and (@user is :software or (@early_children.is_empty() and not @may_hide_children))
}

spec fn is_running(side: Side, scope: Scope, sample: Sample) -> Bool {
  any file: File {
    shows(sample, :executed, file) and scope.side_of(file) == side
  }
}

spec fn Tracker.whose(self, id: ProcessId) -> User? { @roles.get(id)?.user }

// Whose a process was at its last sample, or else whose its starter is.
spec fn Tracker.whose_so_far(self, origin: Origin, id: ProcessId) -> User? {
  if @roles.has(id) { return @whose(id) }
  match origin {
    :shell => :harness
    :direct => :software
    :orphan => :unsure(:orphan)
    :child_of(parent) => @whose(parent)
  }
}

spec fn shows(sample: Sample, use: Use, file: File) -> Bool {
  match use {
    :executed => sample.program == file or any script in sample.scripts { script.file == file }
    :loaded => sample.loaded.has(file)
    :mapped => sample.mapped.has(file)
    :opened => any held in sample.open { held.file == file }
  }
}

spec fn is_from(sighting: Sighting, sample: Sample) -> Bool {
  sighting.pid == sample.id.pid
    and sighting.arguments == sightings.abridge(sample.arguments)
    and shows(sample, sighting.use, sighting.file)
}

spec fn Tracker.has_seen(self, user: User, file: File) -> Bool {
  @first_sightings.has((user, file))
}

spec fn Tracker.marks_own_files(self, scope: Scope) -> Bool {
  every _, seen in @first_sightings { seen.is_own_file == (scope.side_of(seen.file) == :software) }
}

pub fn Tracker.new(command: Str, first_modules: Set<Module> = Set()) -> Tracker {
  Tracker { command, first_modules }
}

pub fn Tracker.note_redirections(edit self, found: [Redirection]) {
  claim identical(self, Tracker {
    ..old self,
    redirections: @redirections,
    harness_files: @harness_files,
  })

  claim @harness_files == old @harness_files + found.map(each => each.file)

  @harness_files = proof_only(@harness_files + found.map(each => each.file))
  @redirections.extend(found)
}

// Returns whose the process is. A parent's sample has to be given before its children's.
pub fn Tracker.observe(edit self, scope: Scope, origin: Origin, sample: Sample) -> User {
  spec earlier = (old self).whose_so_far(origin, sample.id)

  claim @whose(sample.id) == result
  claim @samples == old @samples + [sample] and @command == old @command
  claim every id in @harness_files {
    (old @harness_files).has(id)
      or (result is :harness and any held in sample.open { held.file.id == id })
  }

  // A process becomes the software only by running it, and the harness only by running what's named
  // as that. No other process changes sides.
  claim if is_running(:software, scope, sample) { result is :software }
  claim if result is :software { earlier == :software or is_running(:software, scope, sample) }
  claim if result is :harness { earlier == :harness or is_running(:harness, scope, sample) }
  claim if (earlier == :harness or is_running(:harness, scope, sample)) and result is not :harness {
    is_running(:software, scope, sample)
      or any file in sample.loaded { scope.side_of(file) == :software }
  }

  claim every id: ProcessId { id == sample.id or @whose(id) == (old self).whose(id) }
  claim @saw_software == (old @saw_software or result is :software)
  claim every name: Text {
    @hidden_programs.has(name)
      == ((old @hidden_programs).has(name)
        or (sample.is_hidden and result is not :harness and sample.arguments.has(name)))
  }

  claim every name: Text {
    @hidden_in_harness.has(name)
      == ((old @hidden_in_harness).has(name)
        or (sample.is_hidden and result is :harness and sample.arguments.has(name)))
  }

  // A file is let off as the software's own just if it's named as that.
  claim if (old self).marks_own_files(scope) { @marks_own_files(scope) }

  // Nothing counts, or is even in doubt, if the harness uses it or it's named as the harness. And
  // nothing counts unless the process is surely the software.
  claim every user: User, file: File {
    if @has_seen(user, file) and not (old self).has_seen(user, file) and user is not :harness {
      result is not :harness
        and scope.side_of(file) != :harness
        and (user is :unsure(_) or result is :software)
    }
  }

  // Whatever else a process uses either counts or is in doubt, but for data that the harness had.
  claim every use: Use, file: File {
    if shows(sample, use, file) and result is not :harness and scope.side_of(file) != :harness {
      (any user: User { user is not :harness and @has_seen(user, file) })
        or (use is :opened | :mapped and @harness_files.has(file.id))
    }
  }

  // A program or a script that the software runs always counts.
  claim every file: File {
    if shows(sample, :executed, file) and result is :software and scope.side_of(file) != :harness {
      @has_seen(:software, file)
    }
  }

  // Each file in the sample is kept as a sighting, and no earlier one is lost.
  claim every use: Use, file: File {
    if shows(sample, use, file) {
      any user: User { @has_seen(user, file) }
    }
  }

  claim every user: User, file: File {
    if (old self).has_seen(user, file) { @has_seen(user, file) }
  }

  role = @role_in(scope, origin, sample)
  @samples = proof_only(@samples + [sample])
  if origin is :direct and not @roles.has(sample.id) { @has_harness = false }
  if role.user is :harness {
    @has_harness = true
    @harness_files = proof_only(@harness_files + sample.open.map(each => each.file.id))
  }

  if role.user is :software {
    @saw_software = true
    @given_streams.add_all(role.streams)
  }

  if sample.is_hidden and role.user is not :harness { @hidden_programs.extend(sample.arguments) }
  if sample.is_hidden and role.user is :harness { @hidden_in_harness.extend(sample.arguments) }
  prove role.is_sound(@harness_files)
  @record_uses(scope, role, sample)
  whose = role.user
  spec kept = role
  @roles[sample.id] = role
  prove every use: Use, file: File {
    if shows(sample, use, file) { @has_seen(user_in(scope, kept, sample, use, file), file) }
  }

  whose
}

spec fn user_in(scope: Scope, role: Role, sample: Sample, use: Use, file: File) -> User {
  user_of(role, scope.side_of(file), role.inherited_files(sample), use, file.id)
}

fn Tracker.record_uses(edit self, scope: Scope, role: Role, sample: Sample) {
  proved require @samples.has(sample) and role.is_sound(@harness_files)

  claim every id in role.inherited_files(sample) { @harness_files.has(id) }
  claim identical(self, Tracker { ..old self, first_sightings: @first_sightings })
  claim if (old self).marks_own_files(scope) { @marks_own_files(scope) }
  claim every use: Use, file: File {
    if shows(sample, use, file) { @has_seen(user_in(scope, role, sample, use, file), file) }
  }

  claim every user: User, file: File {
    @has_seen(user, file)
      == ((old self).has_seen(user, file) or any use: Use {
        shows(sample, use, file) and user == user_in(scope, role, sample, use, file)
      })
  }

  inherited = role.inherited_files(sample)
  uses = uses_in(sample)
  for at, (use, file) in uses {
    invariant if (old self).marks_own_files(scope) { @marks_own_files(scope) }
    invariant every who: User, what: File {
      @has_seen(who, what)
        == ((old self).has_seen(who, what) or any how: Use {
          uses[..at].has((how, what)) and who == user_in(scope, role, sample, how, what)
        })
    }

    side = scope.side_of(file)
    user = user_of(role, side, inherited, use, file.id)
    @record(user, use, file, sample, is_own_file: side == :software)
  }
}

fn Tracker.role_in(self, scope: Scope, origin: Origin, sample: Sample) -> Role {
  claim if result.user is not :harness { result.is_sound(@harness_files) }
  claim result.is_sound(@harness_files + sample.open.map(each => each.file.id))

  before = @roles.get(sample.id) else @first_role(origin, sample)
  var role = next_role(scope, before, sample)
  role.streams = @next_streams(before, role, sample)
  role.left_open = next_left_open(before, role.user, sample)
  role.just_closed = if before.user is :harness {
    Set()
  } else {
    before.left_open.difference(role.left_open)
  }

  role.harness_modules = @next_harness_modules(before, sample)
  if role.user is :software and loads_any(role.harness_modules, sample) {
    role.has_harness_preload = true
  }

  role.held_files = next_held_files(role, sample)
  if role.may_hide_files {
    role.handed_files.add_all(files_in(sample.open))
    role.may_hide_files = not sample.has_every_open_file()
  }

  if role.may_hide_children {
    role.early_children.extend(sample.children)
    role.may_hide_children = not sample.is_steady
  }

  role
}

fn Tracker.first_role(self, origin: Origin, sample: Sample) -> Role {
  match origin {
    :shell => Role { user: :harness, harness_modules: @first_modules }
    :orphan => Role { user: :unsure(:orphan), is_orphaned: true, harness_modules: @first_modules }
    :direct => Role {
      user: :software,
      has_harness_preload: sample.has_preload,
      harness_modules: @first_modules,
    }
    :child_of(id) => {
      parent = @roles.get(id) else panic("a parent is observed before its children")
      parent.for_child(sample.id.pid)
    }
  }
}

// A module that appears after the software was first seen is the software's own.
fn Tracker.next_harness_modules(self, before: Role, sample: Sample) -> Set<Module> {
  shown = sample.modules else return before.harness_modules
  if before.user is :software or not @has_harness {
    shown.intersection(before.harness_modules)
  } else {
    shown
  }
}

fn loads_any(modules: Set<Module>, sample: Sample) -> Bool {
  modules.any(
    each => preloads.variable_reader(sample.program?.path, sample.arguments) == each.interpreter
  )
}

fn runs(side: Side, scope: Scope, sample: Sample) -> Bool {
  (sample.program is some(program) and scope.side_of(program) == side)
    or sample.scripts.any(script => scope.side_of(script.file) == side)
}

// If the software is an interpreter, it's still the software while it runs a test's script.
fn side_running(scope: Scope, sample: Sample) -> Side? {
  if runs(:software, scope, sample) { return :software }
  if runs(:harness, scope, sample) { :harness } else { none }
}

// A process keeps its role through other programs, until it runs one that the maintainer named.
fn next_role(scope: Scope, before: Role, sample: Sample) -> Role {
  // The only way to become the software is to run it, and what it arrives with is then set aside.
  claim if result.user is :software and before.user is not :software {
    runs(:software, scope, sample) and result.may_hide_files and result.may_hide_children
  }

  side = side_running(scope, sample)
  if before.user is :software and side != :harness { return before }
  if side == :software {
    return Role {
      ..before.changed_to(:software),
      has_harness_preload: sample.has_preload,
      may_hide_files: true,
      may_hide_children: true,
    }
  }

  if sample.loaded.any(file => scope.side_of(file) == :software) {
    return before.changed_to(:unsure(:shared_process))
  }

  if side == :harness { before.changed_to(:harness) } else { before }
}

// These go by number too, since the software may open a file that the harness also has open.
fn next_left_open(before: Role, user: User, sample: Sample) -> Set<Descriptor> {
  if user is :harness {
    Set.of(sample.open.filter(each => not sample.closed_on_exec.has(each.number)))
  } else if before.user is :harness or sample.has_every_open_file() {
    Set.of(sample.open.filter(each => before.left_open.has(each)))
  } else {
    before.left_open
  }
}

// An unsteady sample may have missed a file that was on its way to or from a stream.
fn next_held_files(role: Role, sample: Sample) -> Set<FileId> {
  if role.user is not :harness {
    return if role.may_hide_files { role.held_files } else { Set() }
  }

  shown = files_in(sample.open)
  if sample.is_steady { shown } else { shown.union(role.held_files) }
}

// The name by which a shell line would start what this process is running.
fn started_as(sample: Sample) -> Text? {
  if sample.scripts.last() is some(script) { return files.file_name(script.written_path) }
  files.file_name(try sample.arguments.first())
}

// The software may have redirected a stream itself before it was first seen. So there has to be a
// sign that the harness did it.
fn Tracker.is_harness_stream(self, before: Role, sample: Sample, held: Descriptor) -> Bool {
  if not held.is_stream() and not sample.may_save_at(held.number) { return false }
  before.held_files.has(held.file.id)
    or (started_as(sample) is some(program)
      and @redirections.has(Redirection { program, file: held.file.id }))
}

// A process may have the harness's streams until it has left the harness. Later ones are its own.
fn Tracker.next_streams(self, before: Role, role: Role, sample: Sample) -> Set<Descriptor> {
  proved require before.is_sound(@harness_files)

  claim every held in result { @harness_files.has(held.file.id) }

  if role.user is :harness { return Set() }
  is_leaving = before.user is :harness or role.may_hide_files
  found = sample.open.filter(each => {
    (is_leaving and @is_harness_stream(before, sample, each))
      or (before.is_orphaned and @given_streams.has(each))
  })

  given = before.streams.union(Set.of(found))
  prove every held in given { @harness_files.has(held.file.id) }
  copies = sample.open.filter(each => {
    given.any(stream => stream.file == each.file)
      and (role.user is :software or sample.may_save_at(each.number))
  })

  given.union(Set.of(copies))
}

pub fn uses_in(sample: Sample) -> List<(Use, File)> {
  claim every use: Use, file: File { result.has((use, file)) == shows(sample, use, file) }

  var found = List<(Use, File)>()
  if sample.program is some(file) { found.push((:executed, file)) }
  for script in sample.scripts { found.push((:executed, script.file)) }
  for file in sample.loaded { found.push((:loaded, file)) }
  for file in sample.mapped { found.push((:mapped, file)) }
  for each in sample.open { found.push((:opened, each.file)) }
  found
}

fn user_of(role: Role, side: Side?, inherited: Set<FileId>, use: Use, file: FileId) -> User {
  // Nothing counts but what the software's own process uses, and not a file that it was handed.
  claim if result is :software { role.user is :software }
  claim if role.handed_files.has(file) and use is :opened | :mapped { result is not :software }

  if side == :harness or (use is :opened | :mapped and inherited.has(file)) { return :harness }
  if role.user is not :software or use is :executed { return role.user }

  // The loader has each library open for a moment, so one that's loaded wasn't handed over.
  if use is not :loaded and role.handed_files.has(file) { return :unsure(:handed_over) }
  if role.has_harness_preload { :unsure(:preloaded) } else { :software }
}

// Keeps one sighting of each file by each user: the first of the most telling kind.
fn Tracker.record(edit self, user: User, use: Use, file: File, sample: Sample, is_own_file: Bool) {
  proved require @samples.has(sample) and shows(sample, use, file)

  if @first_sightings.get((user, file)) is some(earlier) and Int(earlier.use) <= Int(use) { return }
  @first_sightings[(user, file)] = Sighting {
    user,
    use,
    file,
    pid: sample.id.pid,
    arguments: sightings.abridge(sample.arguments),
    command: @command,
    is_own_file,
  }
}

pub fn Tracker.sightings(self) -> List<Sighting> {
  claim every user: User, file: File {
    @has_seen(user, file) == any seen in result { seen.user == user and seen.file == file }
  }

  claim every seen in result {
    seen.command == @command and any sample in @samples { is_from(seen, sample) }
  }

  @first_sightings.values()
}

pub fn Tracker.known_processes(self) -> List<ProcessId> { @roles.keys() }

pub fn Tracker.forget(edit self, id: ProcessId) {
  // What was seen of a process outlives it.
  claim identical(self, Tracker { ..old self, roles: @roles })

  _ = @roles.swap_remove(id)
}
