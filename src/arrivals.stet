// An exec keeps a process's open files and children. So those that it has when it's first seen as
// the software may be left from its time in the harness, and are set aside.
import ./files { FileId }
import ./samples { Sample, files_in }
import ./sightings { Transition }

pub data Arrival {
  handed_files: Set<FileId> = Set(),
  early_children: Set<Int> = Set(),
  // No sample has completed those two sets yet.
  may_hide_files: Bool = false,
  may_hide_children: Bool = false,
}

// A child that was started after the arrival may inherit the files, and has no arrival of its own.
pub fn Arrival.for_child(self) -> Arrival { Arrival { handed_files: @handed_files } }

// Whether the open files in this sample may be those that the process arrived with.
pub fn Arrival.takes_files(self, transition: Transition) -> Bool {
  transition.now is :software and (transition.before is not :software or @may_hide_files)
}

pub fn Arrival.next(self, transition: Transition, sample: Sample) -> Arrival {
  if transition.now is not :software { return Arrival {} }
  var arrival = if transition.before is :software {
    self
  } else {
    Arrival { may_hide_files: true, may_hide_children: true }
  }

  if arrival.may_hide_files {
    arrival.handed_files.add_all(files_in(sample.open))
    arrival.may_hide_files = not sample.has_every_open_file()
  }

  if arrival.may_hide_children {
    arrival.early_children.extend(sample.children)
    arrival.may_hide_children = not sample.is_steady
  }

  arrival
}
