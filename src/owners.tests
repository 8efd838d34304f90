import file_details
import system { FakeDisk }

with Fs, Disk, FileInfo, FileControl = FakeDisk.new()

fn owners_by(rows: Str, path: Str) -> List<Text> {
  Owners.locate(parse(rows)).of(files.identify(path) else panic("no file at {path}"))
}

// Installs one library under all of `library_names`.
fn install_library() {
  io.make_folders("/usr/lib")
  io.save("/usr/lib/libz.so.1", "code")
  file_details.make_symlink("usr/lib", "/lib")
  file_details.make_symlink("libz.so.1", "/usr/lib/libz.so")
  file_details.make_hard_link("/usr/lib/libz.so.1", "/usr/lib/hard.so")
}

const library_names: List<Text> = [
  "/usr/lib/libz.so.1",
  "/lib/libz.so.1",
  "/lib/libz.so",
  "/usr/lib/hard.so",
  "/lib/../lib//hard.so",
]

test "rows are read as dpkg, rpm and pacman print them" {
  text = "# owners\nsed /bin/sed\n\na:amd64, b: /x: y/z\ndiversion by c from: /d\nc\t/a b\r\n"
  expect parse(text) == [
    Row { packages: ["sed"], path: "/bin/sed" },
    Row { packages: ["a", "b"], path: "/x: y/z" },
    Row { packages: ["c"], path: "/a b" },
  ]
}

test "a row needs a package and then an absolute path" {
  line = each("/bin/sed", "sed", "sed bin/sed", "/bin/sed sed", " /bin/sed", ": /x", "a /\0")
  expect parse("ok /ok\n{line}") fails BadLine { line_number: 2, problem: :not_a_row }
}

test "a path that isn't UTF-8 keeps its bytes" {
  path: List<u8> = ['/', 0xff]
  expect system.raw_name_bytes(parse(concat(["a ", path]))[0].path) == path
}

test "every name of a file has the owner that's listed for any of them" {
  install_library()
  listed = library_names[each(0..library_names.size)]
  for used in library_names { expect owners_by("zlib {listed}", used) == ["zlib"] }
}

test "a link's package doesn't take a file from its owner" {
  install_library()
  rows =
    each("zlib-dev /lib/libz.so\nzlib /lib/libz.so.1", "zlib /lib/libz.so.1\nzlib-dev /lib/libz.so")

  for used in library_names { expect owners_by(rows, used) == ["zlib"] }
}

test "a file may have several owners, each listed once" {
  install_library()
  rows = "a /lib/libz.so.1\nb, a: /usr/lib/hard.so"
  expect owners_by(rows, "/lib/libz.so") == ["a", "b"]
}

test "folders, missing files and broken links own nothing" {
  install_library()
  file_details.make_symlink("loop", "/loop")
  file_details.make_symlink("nowhere", "/broken")
  rows = "a /usr/lib\nb /lib\nc /gone\nd /loop\ne /broken\nf /lib/libz.so.1/below"
  expect owners_by(rows, "/lib/libz.so").is_empty()
}
