// What one look at a process showed.
import ./files { File, FileId }
import ./interpreters
import ./statuses { Image }

// A pid may be used again, but not with the same start time.
pub data ProcessId { pid: Int, started: Int }

pub data Descriptor { number: Int, file: File }

pub fn Descriptor.is_stream(self) -> Bool { @number <= 2 }

pub fn files_in(open: [Descriptor]) -> Set<FileId> { Set.of(open.map(each => each.file.id)) }

pub data Script { written_path: Text, file: File }

// A module that a variable has an interpreter load.
pub data Module { interpreter: Text, name: Text }

pub data Sample {
  id: ProcessId,
  arguments: List<Text> = [],
  folder: Text? = none,        // Its current folder.
  start_folder: Text? = none,  // Its PWD, which may have been out of date when it started.
  image: Image? = none,
  program: File? = none,
  // What the program is interpreting, and what that is in turn if it's an interpreter too.
  scripts: List<Script> = [],
  loaded: List<File> = [],  // Mapped as code.
  mapped: List<File> = [],  // Mapped in any other way.
  open: List<Descriptor> = [],
  closed_on_exec: Set<Int> = Set(),  // No program that it starts inherits these descriptors.
  children: List<Int> = [],
  has_preload: Bool = false,
  // What its variables would have an interpreter load, or none if its title has overwritten them.
  modules: Set<Module>? = Set<Module>(),
  is_steady: Bool = true,  // Its descriptors and children held still, so none was missed.
  // It's a shell that wasn't asleep, so it may have moved a stream away and back between two reads.
  is_busy_shell: Bool = false,
  is_hidden: Bool = false,  // The kernel wouldn't show its files, as for a setuid program.
}

pub fn Sample.has_every_open_file(self) -> Bool { @is_steady and not @is_busy_shell }

// While a shell redirects a stream for one command, it saves the old one at this number or above.
const first_saved_number = 10

pub fn Sample.may_save_at(self, number: Int) -> Bool {
  number >= first_saved_number and interpreters.is_shell(@arguments)
}
