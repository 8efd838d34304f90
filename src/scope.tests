import file_details
import system { FakeDisk }
import ./helpers { file_at }
import ./owner_rows

with Fs, Disk, FileInfo, FileControl = FakeDisk.new()

fn install(paths: [Text]) {
  for path in paths { Fs.files[path] = [] }
}

fn Scope.side_at(self, path: Str) -> Side? { @side_of(file_at(path)) }

test "the closest name decides" {
  install(["/b/tool", "/b/tests/run", "/b/tests/demo", "/b2/other"])
  var scope = Scope.new()
  scope.add_path(:software, "/b/tests/demo")
  scope.add_path(:harness, "/b/tests/")
  scope.add_path(:software, "/b")
  expect scope.side_at("/b/tool") == :software
  expect scope.side_at("/b/tests/run") == :harness
  expect scope.side_at("/b/tests/demo") == :software
  expect scope.side_at("/b2/other") is none
}

test "the software may be named by a link" {
  install(["/real/tool", "/other"])
  file_details.make_symlink("real", "/link")
  file_details.make_symlink("other", "/same")
  var scope = Scope.new()
  scope.add_path(:software, "/link")
  scope.add_path(:software, "/same")
  expect scope.side_at("/real/tool") == :software
  expect scope.side_at("/other") == :software
}

test "a named file is still the software once it's built again" {
  install(["/tool"])
  var scope = Scope.new()
  scope.add_path(:software, "/tool")
  io.rename("/tool", "/test-runner")
  io.save("/tool", "new")
  expect scope.side_at("/tool") == :software
  expect scope.side_at("/test-runner") is none
}

test "a package's files are the software, but not its tests or what it links to" {
  install(["/bin/tool", "/bin/sh", "/tests/run"])
  file_details.make_symlink("sh", "/bin/tool-sh")
  var scope = Scope.new()
  rows =
    owner_rows.parse("tool /bin/tool\ntool /bin/tool-sh\ntool /tests/run\ntool /bin\ndash /bin/sh")
  scope.add_package("tool", rows)
  scope.add_path(:harness, "/tests")
  expect scope.side_at("/bin/tool") == :software
  expect scope.side_at("/bin/sh") is none
  expect scope.side_at("/tests/run") == :harness
}

test "a process's name is the software's just if one of its files has that name" {
  install(["/b/deep/tool", "/b/tests/run", "/single", "/bin/packaged", "/bin/sudo"])
  var scope = Scope.new()
  scope.add_package("p", owner_rows.parse("p /bin/packaged\nsudo /bin/sudo"))
  scope.add_path(:software, "/b")
  scope.add_path(:software, "/single")
  scope.add_path(:harness, "/b/tests")
  expect scope.software_among(["tool", "deep", "run", "single", "packaged", "sudo"])
    == ["tool", "single", "packaged"]
}
