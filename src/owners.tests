import file_details
import io
import system { FakeDisk }
import ./helpers { file_at, install_library }
import ./owner_rows { Row }

with Fs, Disk, FileInfo, FileControl = FakeDisk.new()

// One round, in which a single process is sampled.
fn Owners.see(edit self, edit listed: Table, used: [File], side: Side = :software) {
  @during_round(edit listed, (edit owners, edit rows) => {
    owners.note(edit rows, 7, Usage { files: used, side })
    Set.of([7])
  })
}

fn Owners.for_software(self, file: File) -> List<Text> {
  @of(Sighting { user: :software, use: :opened, file, pid: 7, arguments: [], command: "make" })
}

fn point(link: Str, target: Str) {
  io.remove(files.anywhere(link))
  file_details.make_symlink(files.anywhere(target), files.anywhere(link))
}

type Package = a | b | c
type Stage = one | two

type Change =
  | point(Package, Stage)
  | unlink(Package)
  | install(Stage)
  | clear(Stage)
  | use(Stage)
  | harness_use(Stage)

test "a file has just the owners whose rows led to it while the software used it" (
  is_row_a_link: Bool,
  changes: List<Change>,
) {
  (in_row, in_link) = if is_row_a_link { ("", "/file") } else { ("/file", "") }
  var listed = Table.locate(Package.all.map(each => Row {
    packages: [each.name],
    path: "/{each.name}{in_row}",
  }))

  var owners = Owners.begin_try(edit listed)
  var links = Map<Text, Stage>()
  var expected = Map<File, Set<Text>>()
  for change in [Change.install(:one), Change.point(:a, :one)] + changes {
    match change {
      :point(package, stage) => {
        point("/{package.name}", "/{stage.name}{in_link}")
        links[package.name] = stage
      }
      :unlink(package) => {
        io.remove(files.anywhere("/{package.name}"))
        _ = links.swap_remove(package.name)
      }
      :install(stage) => {
        io.make_folders(files.anywhere("/{stage.name}"))
        io.save(files.anywhere("/{stage.name}/file"), "")
      }
      :clear(stage) => io.remove_tree(files.anywhere("/{stage.name}"))
      :use(stage) | :harness_use(stage) => if files.resolve("/{stage.name}/file") is some(file) {
        owners.see(edit listed, [file], if change is :use(_) { :software } else { :harness })
        edit names = expected.get_or_insert(file, Set())
        if change is :use(_) {
          names.extend(links.keys().filter(name => links[name] == stage))
        }
      }
    }

    owners.see(edit listed, [])
  }

  for file, names in expected { expect Set.of(owners.for_software(file)) == names }
}

test "a row gives its owner to a file that it lost just before the first sample" {
  install_library()
  var listed = Table.locate(owner_rows.parse("zlib /lib/libz.so.1"))
  var owners = Owners.begin_try(edit listed)
  file = file_at("/lib/libz.so.1")
  io.remove(each("/lib", "/usr/lib/libz.so.1"))
  owners.see(edit listed, [file])
  expect owners.for_software(file) == ["zlib"]
}

test "a row gives no owner to a file that it lost before the try" {
  install_library()
  var listed = Table.locate(owner_rows.parse("zlib /lib/libz.so.1"))
  file = file_at("/lib/libz.so.1")
  io.remove("/lib")
  var owners = Owners.begin_try(edit listed)
  owners.see(edit listed, [file])
  expect owners.for_software(file) == []
}

test "in a large table, a new link is found at once by its name, or else while the use lasts" {
  (name, is_new, rounds) = each(("libq.so.1", true, 1), ("other", false, 1), ("other", true, 12))
  if not is_new { point("/{name}", "libq.so.1.2") }
  var listed = Table.locate(owner_rows.parse("absent /absent\n".repeat(100) + "libq /{name}"))
  var owners = Owners.begin_try(edit listed)
  io.save("/libq.so.1.2", "")
  point("/{name}", "libq.so.1.2")
  file = file_at("/libq.so.1.2")
  for _ in 0..rounds { owners.see(edit listed, [file]) }
  expect owners.for_software(file) == ["libq"]
}
