import system { FakeDisk }
import ./helpers { file_at }
import ./samples { ProcessId, Script }

with Fs, Disk, FileInfo, FileControl = FakeDisk.new()

fn paths_for_tool(text: Str) -> List<Text> {
  parse(text).filter(words => words.names.has("tool")).flat_map(words => words.paths)
}

test paths_for_tool {
  "build/tool < in"                      => ["in"]
  "(exec tool<in 2>&1 >>out) | diff - x" => ["in", "out"]
  "timeout 5 tool 'a;b' \\\n < 'x y' &"  => ["x y"]
  "# It's a test.\nx=$(< in tool)"       => ["in"]
}

test "another command's redirection isn't the program's" {
  line = each("sort < in; tool", "sort < in | tool", "tool && sort < in", "sort < in\ntool")
  expect paths_for_tool(line).is_empty()
  expect paths_for_tool(each("tool '<' in", "tool # < in", "cat < tool > out", "tool <")).is_empty()
}

test "a shell's redirections come from its script or its line, and start from its folder" {
  Fs.files["/work/in"] = []
  Fs.files["/run.sh"] = copy "tool < in > missing".bytes
  id = ProcessId { pid: 7, started: 0 }
  script = Script { written_path: "/run.sh", file: file_at("/run.sh") }
  shell = each(
    Sample { id, folder: "/work", arguments: ["sh", "-c", "tool < in"] },
    Sample { id, folder: "/work", arguments: ["sh", "/run.sh"], scripts: [script] },
  )

  file = files.identify("/work/in") else panic("no input")
  expect written_for(shell) == [Redirection { program: "tool", file }]
  io.remove("/run.sh")
  expect written_for(shell).is_empty() == not shell.scripts.is_empty()
}
