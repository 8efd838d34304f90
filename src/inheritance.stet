// Follows which of a process's descriptors came from the harness.
import ./files { FileId }
import ./redirections { Redirection }
import ./samples { Descriptor, Sample, files_in }
import ./sightings { Transition }

// What's remembered of one process's descriptors. It outlasts a change of sides, as they do.
pub data Inheritance {
  // What it or its parent had open when last seen in the harness, and so may have redirected.
  held_files: Set<FileId> = Set(),
  // The standard streams that the harness redirected, and the software's copies of them.
  streams: Set<Descriptor> = Set(),
  // The descriptors that the harness leaves open across an exec, or left open for this process.
  left_open: Set<Descriptor> = Set(),
  just_closed: Set<Descriptor> = Set(),  // It had these at the sample before, so a new child may.
  is_orphaned: Bool = false,  // It or an ancestor had lost its parent when it was first seen.
}

// What a whole command has shown of the harness's streams.
pub data StreamSigns {
  redirections: Set<Redirection> = Set(),  // The harness's shell lines ask for these.
  given: Set<Descriptor> = Set(),  // All that the software got, which an orphan may inherit.
}

pub spec fn Inheritance.is_within(self, harness_files: [FileId]) -> Bool {
  (every id in @held_files { harness_files.has(id) })
    and (every held in @streams { harness_files.has(held.file.id) })
    and (every held in @left_open { harness_files.has(held.file.id) })
    and (every held in @just_closed { harness_files.has(held.file.id) })
}

spec fn Inheritance.has_sign_of(self, file: FileId, signs: StreamSigns) -> Bool {
  @held_files.has(file)
    or (any stream in @streams { stream.file.id == file })
    or (any stream in signs.given { stream.file.id == file })
    or (any redirection in signs.redirections { redirection.file == file })
}

pub fn Inheritance.is_from_harness(self, held: Descriptor) -> Bool {
  @streams.has(held) or @left_open.has(held)
}

// Returns the files that the process got from the harness, and can't have opened itself as well.
pub fn Inheritance.inherited_files(self, sample: Sample) -> Set<FileId> {
  claim every id in result {
    any held in sample.open { held.file.id == id and @is_from_harness(held) }
  }

  given = files_in(sample.open.filter(each => @is_from_harness(each)))
  given.difference(files_in(sample.open.filter(each => not @is_from_harness(each))))
}

pub fn Inheritance.for_child(self) -> Inheritance {
  Inheritance { ..self, left_open: @left_open.union(@just_closed), just_closed: Set() }
}

// A process is arriving while it's the software, and no earlier sample of it as that has shown all
// of its open files.
pub fn Inheritance.next(
  self,
  transition: Transition,
  is_arriving: Bool,
  signs: StreamSigns,
  sample: Sample,
) -> Inheritance {
  // No file is put down to the harness without an earlier sign, unless the harness has it now.
  claim every held in result.streams { @has_sign_of(held.file.id, signs) }
  claim every held in result.just_closed { @left_open.has(held) }
  claim every held in result.left_open {
    @left_open.has(held) or (transition.now is :harness and sample.open.has(held))
  }

  claim every id in result.held_files {
    @held_files.has(id)
      or (transition.now is :harness and any held in sample.open { held.file.id == id })
  }

  left_open = @next_left_open(transition, sample)
  Inheritance {
    held_files: @next_held_files(transition, is_arriving, sample),
    streams: @next_streams(transition, is_arriving, signs, sample),
    just_closed: if transition.before is :harness {
      Set()
    } else {
      @left_open.difference(left_open)
    },
    left_open,
    is_orphaned: @is_orphaned,
  }
}

// These go by number too, since the software may open a file that the harness also has open.
fn Inheritance.next_left_open(self, transition: Transition, sample: Sample) -> Set<Descriptor> {
  if transition.now is :harness {
    Set.of(sample.open.filter(each => not sample.closed_on_exec.has(each.number)))
  } else if transition.before is :harness or sample.has_every_open_file() {
    Set.of(sample.open.filter(each => @left_open.has(each)))
  } else {
    @left_open
  }
}

// An unsteady sample may have missed a file that was on its way to or from a stream.
fn Inheritance.next_held_files(
  self,
  transition: Transition,
  is_arriving: Bool,
  sample: Sample,
) -> Set<FileId> {
  if transition.now is not :harness {
    return if is_arriving { @held_files } else { Set() }
  }

  shown = files_in(sample.open)
  if sample.is_steady { shown } else { shown.union(@held_files) }
}

// A process may have the harness's streams until it has left the harness. Later ones are its own.
fn Inheritance.next_streams(
  self,
  transition: Transition,
  is_arriving: Bool,
  signs: StreamSigns,
  sample: Sample,
) -> Set<Descriptor> {
  claim every held in result { @has_sign_of(held.file.id, signs) }

  if transition.now is :harness { return Set() }
  is_leaving = transition.before is :harness or is_arriving
  found = sample.open.filter(each => {
    (is_leaving and @is_harness_stream(signs, sample, each))
      or (@is_orphaned and signs.given.has(each))
  })

  given = @streams.union(Set.of(found))
  prove every held in given { @has_sign_of(held.file.id, signs) }
  copies = sample.open.filter(each => {
    given.any(stream => stream.file == each.file)
      and (transition.now is :software or sample.may_save_at(each.number))
  })

  given.union(Set.of(copies))
}

// The software may have redirected a stream itself before it was first seen. So there has to be a
// sign that the harness did it.
fn Inheritance.is_harness_stream(
  self,
  signs: StreamSigns,
  sample: Sample,
  held: Descriptor,
) -> Bool {
  if not held.is_stream() and not sample.may_save_at(held.number) { return false }
  @held_files.has(held.file.id)
    or (started_as(sample) is some(program)
      and signs.redirections.has(Redirection { program, file: held.file.id }))
}

// The name by which a shell line would start what this process is running.
fn started_as(sample: Sample) -> Text? {
  if sample.scripts.last() is some(script) { return files.file_name(script.written_path) }
  files.file_name(try sample.arguments.first())
}
