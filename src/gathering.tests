import system { FakeDisk }
import ./helpers { file_at }
import ./owner_rows
import ./owner_table { Table }

with Fs, Disk, FileInfo, FileControl = FakeDisk.new()

test "a file is left out just if it's gone and in no package" {
  paths: List<Text> = ["/packaged", "/local", "/scratch", "/locked"]
  for path in paths { Fs.files[path] = [] }
  var listed = Table.locate(owner_rows.parse("words /packaged"))
  var owned = Owners.begin_try(edit listed)
  seen = paths.map(path => {
    file = file_at(path)
    Sighting { user: :software, use: :opened, file, pid: 7, arguments: ["tool"], command: "make" }
  })

  io.remove("/packaged")
  io.remove("/scratch")
  Fs.denied = ["/locked"]
  usage = owners.Usage { files: seen.map(sighting => sighting.file), side: :software }
  owned.note(edit listed, 7, usage)
  expect lasting_evidence(owned, seen).map(kept => kept.sighting.file.path)
    == ["/packaged", "/local", "/locked"]
}
