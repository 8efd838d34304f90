// Decides, from the samples of one command's processes, on whose behalf each file was used.
import ./arrivals { Arrival }
import ./files { File, FileId }
import ./inheritance { Inheritance, StreamSigns }
import ./preloads { HarnessCode }
import ./redirections { Redirection }
import ./samples { Module, ProcessId, Sample }
import ./scope { Scope, Side }
import ./sightings { Sighting, Transition, Use, User }

// Where a process was found.
pub type Origin =
  | shell   // It's the shell that was started for the command.
  | direct  // It was started as the software, with no harness in between.
  | child_of(ProcessId)
  | orphan

// What's remembered of a process between samples, since its ancestors may be gone by the next.
data Role {
  user: User,
  arrival: Arrival = Arrival {},
  inheritance: Inheritance = Inheritance {},
  harness_code: HarnessCode,
}

// A child that was there on arrival may be from its parent's time in the harness. Either way, its
// descriptors and its variables came from the same place.
fn Role.for_child(self, pid: Int) -> Role {
  is_early = @arrival.early_children.has(pid)
  Role {
    user: if is_early { :unsure(:early_child) } else { @user },
    arrival: if is_early { Arrival {} } else { @arrival.for_child() },
    inheritance: @inheritance.for_child(),
    harness_code: @harness_code,
  }
}

pub type Tracker {
  command: Text,
  first_modules: Set<Module>,  // Those in the variables that the command was started with.
  has_harness: Bool = true,    // A command of its own has none until it runs a stand-in.
  roles: Map<ProcessId, Role> = Map(),
  signs: StreamSigns = StreamSigns {},
  first_sightings: Map<(User, File), Sighting> = Map(),
  pub readonly saw_software: Bool = false,
  pub readonly hidden_programs: Set<Text> = Set(),    // These may have used files for the software.
  pub readonly hidden_in_harness: Set<Text> = Set(),  // These may have become the software unseen.
  samples: ProofOnly<List<Sample>> = proof_only([]),  // All that it has observed.
  // The files that a process of the harness was seen with, or that one of its lines redirects.
  harness_files: ProofOnly<List<FileId>> = proof_only([]),
}
  // A sighting's process and file come from one real sample of this command.
  claim every key, sighting in @first_sightings {
    key == (sighting.user, sighting.file)
      and sighting.command == @command
      and any sample in @samples { is_from(sighting, sample) }
  }

  // However long a process's command line is, each of its sightings stays small.
  claim every _, sighting in @first_sightings { sightings.is_brief(sighting.arguments) }

  // No descriptor is put down to the harness without a sign that the harness had its file.
  claim every _, role in @roles { role.is_sound(@harness_files) }
  claim every held in @signs.given { @harness_files.has(held.file.id) }
  claim every redirection in @signs.redirections { @harness_files.has(redirection.file) }

spec fn Role.is_sound(self, harness_files: [FileId]) -> Bool {
  @inheritance.is_within(harness_files)
    and (@user is :software
      or (@arrival.early_children.is_empty() and not @arrival.may_hide_children))
}

spec fn is_running(side: Side, scope: Scope, sample: Sample) -> Bool {
  any file: File {
    shows(sample, :executed, file) and scope.side_of(file) == side
  }
}

spec fn Tracker.whose(self, id: ProcessId) -> User? { @roles.get(id)?.user }

// Whose a process was at its last sample, or else whose its starter is.
spec fn Tracker.whose_so_far(self, origin: Origin, id: ProcessId) -> User? {
  if @roles.has(id) { return @whose(id) }
  match origin {
    :shell => :harness
    :direct => :software
    :orphan => :unsure(:orphan)
    :child_of(parent) => @whose(parent)
  }
}

spec fn shows(sample: Sample, use: Use, file: File) -> Bool {
  match use {
    :executed => sample.program == file or any script in sample.scripts { script.file == file }
    :loaded => sample.loaded.has(file)
    :mapped => sample.mapped.has(file)
    :opened => any held in sample.open { held.file == file }
  }
}

spec fn is_from(sighting: Sighting, sample: Sample) -> Bool {
  sighting.pid == sample.id.pid
    and sighting.arguments == sightings.abridge(sample.arguments)
    and shows(sample, sighting.use, sighting.file)
}

spec fn Tracker.has_seen(self, user: User, file: File) -> Bool {
  @first_sightings.has((user, file))
}

spec fn Tracker.marks_own_files(self, scope: Scope) -> Bool {
  every _, seen in @first_sightings { seen.is_own_file == (scope.side_of(seen.file) == :software) }
}

pub fn Tracker.new(command: Str, first_modules: Set<Module> = Set()) -> Tracker {
  Tracker { command, first_modules }
}

pub fn Tracker.note_redirections(edit self, found: [Redirection]) {
  claim identical(self, Tracker { ..old self, signs: @signs, harness_files: @harness_files })

  claim identical(@signs.given, old @signs.given)
  claim @harness_files == old @harness_files + found.map(each => each.file)

  @harness_files = proof_only(@harness_files + found.map(each => each.file))
  @signs.redirections.extend(found)
}

// Returns whose the process is. A parent's sample has to be given before its children's.
pub fn Tracker.observe(edit self, scope: Scope, origin: Origin, sample: Sample) -> User {
  spec earlier = (old self).whose_so_far(origin, sample.id)

  claim @whose(sample.id) == result
  claim @samples == old @samples + [sample] and @command == old @command
  claim every id in @harness_files {
    (old @harness_files).has(id)
      or (result is :harness and any held in sample.open { held.file.id == id })
  }

  // A process becomes the software only by running it, and the harness only by running what's named
  // as that. No other process changes sides.
  claim if is_running(:software, scope, sample) { result is :software }
  claim if result is :software { earlier == :software or is_running(:software, scope, sample) }
  claim if result is :harness { earlier == :harness or is_running(:harness, scope, sample) }
  claim if (earlier == :harness or is_running(:harness, scope, sample)) and result is not :harness {
    is_running(:software, scope, sample)
      or any file in sample.loaded { scope.side_of(file) == :software }
  }

  claim every id: ProcessId { id == sample.id or @whose(id) == (old self).whose(id) }
  claim @saw_software == (old @saw_software or result is :software)
  claim every name: Text {
    @hidden_programs.has(name)
      == ((old @hidden_programs).has(name)
        or (sample.is_hidden and result is not :harness and sample.arguments.has(name)))
  }

  claim every name: Text {
    @hidden_in_harness.has(name)
      == ((old @hidden_in_harness).has(name)
        or (sample.is_hidden and result is :harness and sample.arguments.has(name)))
  }

  // A file is let off as the software's own just if it's named as that.
  claim if (old self).marks_own_files(scope) { @marks_own_files(scope) }

  // Nothing counts, or is even in doubt, if the harness uses it or it's named as the harness. And
  // nothing counts unless the process is surely the software.
  claim every user: User, file: File {
    if @has_seen(user, file) and not (old self).has_seen(user, file) and user is not :harness {
      result is not :harness
        and scope.side_of(file) != :harness
        and (user is :unsure(_) or result is :software)
    }
  }

  // Whatever else a process uses either counts or is in doubt, but for data that the harness had.
  claim every use: Use, file: File {
    if shows(sample, use, file) and result is not :harness and scope.side_of(file) != :harness {
      (any user: User { user is not :harness and @has_seen(user, file) })
        or (use is :opened | :mapped and @harness_files.has(file.id))
    }
  }

  // A program or a script that the software runs always counts.
  claim every file: File {
    if shows(sample, :executed, file) and result is :software and scope.side_of(file) != :harness {
      @has_seen(:software, file)
    }
  }

  // Each file in the sample is kept as a sighting, and no earlier one is lost.
  claim every use: Use, file: File {
    if shows(sample, use, file) {
      any user: User { @has_seen(user, file) }
    }
  }

  claim every user: User, file: File {
    if (old self).has_seen(user, file) { @has_seen(user, file) }
  }

  is_direct_start = origin is :direct and not @roles.has(sample.id)
  before = @roles.get(sample.id) else @first_role(origin, sample.id.pid)
  prove before.user == earlier or (earlier == :software and before.user is :unsure(_))
  role = @next_role(scope, before, is_direct_start, sample)
  @samples = proof_only(@samples + [sample])
  if is_direct_start { @has_harness = false }
  if role.user is :harness {
    @has_harness = true
    @harness_files = proof_only(@harness_files + sample.open.map(each => each.file.id))
  }

  if role.user is :software {
    @saw_software = true
    @signs.given.add_all(role.inheritance.streams)
  }

  if sample.is_hidden and role.user is not :harness { @hidden_programs.extend(sample.arguments) }
  if sample.is_hidden and role.user is :harness { @hidden_in_harness.extend(sample.arguments) }
  @record_uses(scope, role, sample)
  whose = role.user
  spec kept = role
  @roles[sample.id] = role
  prove every use: Use, file: File {
    if shows(sample, use, file) { @has_seen(user_in(scope, kept, sample, use, file), file) }
  }

  whose
}

spec fn user_in(scope: Scope, role: Role, sample: Sample, use: Use, file: File) -> User {
  user_of(role, scope.side_of(file), role.inheritance.inherited_files(sample), use, file.id)
}

fn Tracker.record_uses(edit self, scope: Scope, role: Role, sample: Sample) {
  proved require @samples.has(sample) and role.is_sound(@harness_files)

  claim every id in role.inheritance.inherited_files(sample) { @harness_files.has(id) }
  claim identical(self, Tracker { ..old self, first_sightings: @first_sightings })
  claim if (old self).marks_own_files(scope) { @marks_own_files(scope) }
  claim every use: Use, file: File {
    if shows(sample, use, file) { @has_seen(user_in(scope, role, sample, use, file), file) }
  }

  claim every user: User, file: File {
    @has_seen(user, file)
      == ((old self).has_seen(user, file) or any use: Use {
        shows(sample, use, file) and user == user_in(scope, role, sample, use, file)
      })
  }

  inherited = role.inheritance.inherited_files(sample)
  uses = uses_in(sample)
  for at, (use, file) in uses {
    invariant if (old self).marks_own_files(scope) { @marks_own_files(scope) }
    invariant every who: User, what: File {
      @has_seen(who, what)
        == ((old self).has_seen(who, what) or any how: Use {
          uses[..at].has((how, what)) and who == user_in(scope, role, sample, how, what)
        })
    }

    side = scope.side_of(file)
    user = user_of(role, side, inherited, use, file.id)
    @record(user, use, file, sample, is_own_file: side == :software)
  }
}

// The role that a process has before its first sample.
fn Tracker.first_role(self, origin: Origin, pid: Int) -> Role {
  claim result.is_sound(@harness_files)

  match origin {
    :shell => Role { user: :harness, harness_code: HarnessCode.new(@first_modules) }
    :direct => Role { user: :software, harness_code: HarnessCode.new(@first_modules) }
    :orphan => Role {
      user: :unsure(:orphan),
      inheritance: Inheritance { is_orphaned: true },
      harness_code: HarnessCode.new(@first_modules),
    }
    :child_of(id) => {
      parent = @roles.get(id) else panic("a parent is observed before its children")
      parent.for_child(pid)
    }
  }
}

// The user is decided first. Each other part follows from that, the role before and the sample, so
// their order doesn't matter.
fn Tracker.next_role(
  self,
  scope: Scope,
  before: Role,
  is_direct_start: Bool,
  sample: Sample,
) -> Role {
  proved require before.is_sound(@harness_files)

  claim result.user == next_user(scope, before.user, sample)
  claim if result.user is not :harness { result.is_sound(@harness_files) }
  claim result.is_sound(@harness_files + sample.open.map(each => each.file.id))

  // The only way to become the software is to run it, and what it arrives with is then set aside,
  // until a sample has shown all of that.
  claim if result.user is :software and before.user is not :software {
    runs(:software, scope, sample)
      and (every held in sample.open { result.arrival.handed_files.has(held.file.id) })
      and (every child in sample.children { result.arrival.early_children.has(child) })
      and (result.arrival.may_hide_files or sample.has_every_open_file())
      and (result.arrival.may_hide_children or sample.is_steady)
  }

  user = next_user(scope, before.user, sample)
  transition = Transition { before: before.user, now: user, is_direct_start }
  is_arriving = before.arrival.takes_files(transition)
  Role {
    user,
    arrival: before.arrival.next(transition, sample),
    inheritance: before.inheritance.next(transition, is_arriving, @signs, sample),
    harness_code: before.harness_code.next(transition, @has_harness, sample),
  }
}

fn runs(side: Side, scope: Scope, sample: Sample) -> Bool {
  claim result == is_running(side, scope, sample)

  (sample.program is some(program) and scope.side_of(program) == side)
    or sample.scripts.any(script => scope.side_of(script.file) == side)
}

// If the software is an interpreter, it's still the software while it runs a test's script.
fn side_running(scope: Scope, sample: Sample) -> Side? {
  if runs(:software, scope, sample) { return :software }
  if runs(:harness, scope, sample) { :harness } else { none }
}

// A process stays whose it was through other programs, until it runs one that the maintainer named.
fn next_user(scope: Scope, before: User, sample: Sample) -> User {
  side = side_running(scope, sample)
  if side == :software or (before is :software and side is none) { return :software }
  if sample.loaded.any(file => scope.side_of(file) == :software) { return :unsure(:shared_process) }
  if side == :harness { :harness } else { before }
}

pub fn uses_in(sample: Sample) -> List<(Use, File)> {
  claim every use: Use, file: File { result.has((use, file)) == shows(sample, use, file) }

  var found = List<(Use, File)>()
  if sample.program is some(file) { found.push((:executed, file)) }
  for script in sample.scripts { found.push((:executed, script.file)) }
  for file in sample.loaded { found.push((:loaded, file)) }
  for file in sample.mapped { found.push((:mapped, file)) }
  for each in sample.open { found.push((:opened, each.file)) }
  found
}

fn user_of(role: Role, side: Side?, inherited: Set<FileId>, use: Use, file: FileId) -> User {
  // Nothing counts but what the software's own process uses, and not a file that it was handed.
  claim if result is :software { role.user is :software }
  claim if role.arrival.handed_files.has(file) and use is :opened | :mapped {
    result is not :software
  }

  if side == :harness or (use is :opened | :mapped and inherited.has(file)) { return :harness }
  if role.user is not :software or use is :executed { return role.user }

  // The loader has each library open for a moment, so one that's loaded wasn't handed over.
  if use is not :loaded and role.arrival.handed_files.has(file) { return :unsure(:handed_over) }
  if role.harness_code.is_loaded { :unsure(:preloaded) } else { :software }
}

// Keeps one sighting of each file by each user: the first of the most telling kind.
fn Tracker.record(edit self, user: User, use: Use, file: File, sample: Sample, is_own_file: Bool) {
  proved require @samples.has(sample) and shows(sample, use, file)

  if @first_sightings.get((user, file)) is some(earlier) and Int(earlier.use) <= Int(use) { return }
  @first_sightings[(user, file)] = Sighting {
    user,
    use,
    file,
    pid: sample.id.pid,
    arguments: sightings.abridge(sample.arguments),
    command: @command,
    is_own_file,
  }
}

pub fn Tracker.sightings(self) -> List<Sighting> {
  claim every user: User, file: File {
    @has_seen(user, file) == any seen in result { seen.user == user and seen.file == file }
  }

  claim every seen in result {
    seen.command == @command and any sample in @samples { is_from(seen, sample) }
  }

  @first_sightings.values()
}

pub fn Tracker.known_processes(self) -> List<ProcessId> { @roles.keys() }

pub fn Tracker.forget(edit self, id: ProcessId) {
  // What was seen of a process outlives it.
  claim identical(self, Tracker { ..old self, roles: @roles })

  _ = @roles.swap_remove(id)
}
