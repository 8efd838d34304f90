import file_details
import system { FakeDisk }
import ./helpers { file_at, install_library }

with Fs, Disk, FileInfo, FileControl = FakeDisk.new()

fn Table.look_up(edit self, file: File) -> List<Text> {
  @check_rows_for([file])
  @owners_of(file)
}

fn owners_by(rows: Str, path: Str) -> List<Text> {
  var listed = Table.locate(owner_rows.parse(rows))
  listed.look_up(file_at(path))
}

const library_names: List<Text> = [
  "/usr/lib/libz.so.1",
  "/lib/libz.so.1",
  "/lib/libz.so",
  "/usr/lib/hard.so",
  "/lib/../lib//hard.so",
]

test "every name of a file has the owner that's listed for any of them" {
  install_library()
  listed = library_names[each(0..library_names.size)]
  for used in library_names { expect owners_by("zlib {listed}", used) == ["zlib"] }
}

test "a link's package doesn't take a file from its owner" {
  install_library()
  rows =
    each("zlib-dev /lib/libz.so\nzlib /lib/libz.so.1", "zlib /lib/libz.so.1\nzlib-dev /lib/libz.so")

  for used in library_names { expect owners_by(rows, used) == ["zlib"] }
}

test "a file may have several owners, each listed once" {
  install_library()
  rows = "a /lib/libz.so.1\nb, a: /usr/lib/hard.so"
  expect owners_by(rows, "/lib/libz.so") == ["a", "b"]
}

test "folders, missing files and broken links own nothing" {
  install_library()
  file_details.make_symlink("loop", "/loop")
  file_details.make_symlink("nowhere", "/broken")
  rows = "a /usr/lib\nb /lib\nc /gone\nd /loop\ne /broken\nf /lib/libz.so.1/below"
  expect owners_by(rows, "/lib/libz.so").is_empty()
}

// A layout is built a name at a time, so each name's file is known without following a link. The
// numbers choose among the folders and the names that are there so far.
type Step =
  | folder(u8)
  | folder_link(u8, u8, Spelling)
  | file(u8)
  | hard_link(u8, u8)
  | file_link(u8, u8, Spelling)

type Spelling = absolute | relative
type Steps = List<Step> where it.size <= 16
type Package = a | b | c

data Folder { path: Text, real_path: Text }
data Name { real_folder: Text, name: Text, file: Int, is_symbolic: Bool }

fn Name.path(self) -> Text { "{@real_folder}/{@name}" }

data Layout { folders: List<Folder>, names: List<Name> }

fn pick<T: Copy>(items: [T], choice: u8) -> T { items[Int(choice) % items.size] }

fn make_link(target: Str, spelling: Spelling, real_folder: Str, name: Str) {
  written = match spelling {
    :absolute => "{target}"
    :relative => ".{"/..".repeat(real_folder.count("/"))}{target}"
  }

  file_details.make_symlink(files.anywhere(written), files.anywhere("{real_folder}/{name}"))
}

fn Layout.add(edit self, number: Int, step: Step) {
  parent = match step {
    :folder(n) | :folder_link(n, _, _) | :file(n) | :hard_link(n, _) | :file_link(n, _, _) =>
      pick(@folders, n)
  }

  added = Name {
    real_folder: parent.real_path,
    name: "n{number}",
    file: number,
    is_symbolic: false,
  }

  path = "{parent.path}/{added.name}"
  match step {
    :folder(_) => {
      io.make_folders(files.anywhere(added.path()))
      @folders.push(Folder { path, real_path: added.path() })
    }
    :folder_link(_, choice, spelling) => {
      target = pick(@folders, choice)
      make_link("{target.real_path}/", spelling, added.real_folder, added.name)
      @folders.push(Folder { path, real_path: target.real_path })
    }
    :file(_) => {
      io.save(files.anywhere(added.path()), "")
      @names.push(added)
    }
    :hard_link(_, choice) => {
      target = pick(@names.filter(each => not each.is_symbolic), choice)
      file_details.make_hard_link(files.anywhere(target.path()), files.anywhere(added.path()))
      @names.push(Name { ..added, file: target.file })
    }
    :file_link(_, choice, spelling) => {
      target = pick(@names, choice)
      make_link(target.path(), spelling, added.real_folder, added.name)
      @names.push(Name { ..added, file: target.file, is_symbolic: true })
    }
  }
}

fn Layout.paths_to(self, name: Name) -> List<Text> {
  @folders.filter(each => each.real_path == name.real_folder).map(each => "{each.path}/{name.name}")
}

test "in any layout of links, every path to a file gives just that file's owners" (
  steps: Steps,
  choices: List<(Package, u8, u8)>,
) {
  var layout = Layout { folders: [Folder { path: "", real_path: "" }], names: [] }
  for number, step in [Step.file(0)] + steps { layout.add(number, step) }
  var rows = "", owned = List<(Text, Name)>()
  for (package, name_choice, path_choice) in choices {
    name = pick(layout.names, name_choice)
    rows.add("{package.name} {pick(layout.paths_to(name), path_choice)}\n")
    owned.push((package.name, name))
  }

  var listed = Table.locate(owner_rows.parse(rows))
  for used in layout.names {
    by_any_name = owned.filter(((_, name)) => name.file == used.file)
    by_own_name = by_any_name.filter(((_, name)) => not name.is_symbolic)
    deciding = if by_own_name.is_empty() { by_any_name } else { by_own_name }
    expected = Set.of(deciding.map(((package, _)) => package)).keys()
    for path in layout.paths_to(used) {
      file = file_at(path)
      expect listed.look_up(file) == expected
      expect files.identify(path) == file.id
    }
  }
}

test "a diverted file belongs to each package that ships it, but for the one that diverted it" (
  shippers: List<Package>,
  diverter: Package?,
  is_remark_first: Bool,
) {
  for path in ["/tool", "/tool.old", "/other"] { Fs.files[path] = [] }
  remark: Text = if diverter is some(package) {
    "diversion by {package.name}"
  } else {
    "local diversion"
  }

  remarks = "{remark} from: /tool\n{remark} to: /tool.old\n".repeat(2)
  listed = "z: /other\n" + shippers.map(package => "{package.name}:amd64: /tool\n").join("")
  rows = if is_remark_first { remarks + listed } else { listed + remarks }
  names = Set.of(shippers.map(package => "{package.name}")).keys()
  expect owners_by(rows, "/tool") == names
  expect owners_by(rows, "/tool.old") == names.filter(name => diverter?.name != name)
}

test "a diverter's name is read as a row's is" {
  for path in ["/tool", "/tool.old"] { Fs.files[path] = [] }
  diverter = each("Text::Wrap", "wrap:amd64")
  remarks = "diversion by {diverter} from: /tool\ndiversion by {diverter} to: /tool.old\n"
  expect owners_by("{remarks}{diverter}, Text::CSV: /tool", "/tool.old") == ["Text::CSV"]
}
