import file_details
import system { FakeDisk }
import ./fake_proc { add_process, put, stat_line }
import ./procfs

with Fs, Disk, FileInfo, FileControl = FakeDisk.new()

fn put_program(path: Str, text: Str) {
  put(path, text)
  file_details.chmod(files.anywhere(path), 0o755)
}

// Returns the scripts of a process that has this name and command line. Every word is made an
// executable file with no #! line, so only its place in the line decides.
fn find_in(name: Str, line: Str) -> List<Text> {
  arguments = line.words().map(word => "{word}")
  for word in arguments {
    put_program(if word.starts_with("/") { word } else { "/work/{word.trim_prefix("./")}" }, "")
  }

  sample = Sample { id: ProcessId { pid: 7, started: 0 }, arguments, folder: "/work" }
  status = statuses.parse(stat_line(name, 4096)) else panic("no status")
  find(sample, status, environment: "").map(script => script.written_path)
}

test "a script is found however it was started" {
  expect find_in("tool", "/bin/sh ./tool x") == ["./tool"]
  expect find_in("tool", "/usr/bin/awk -f bin/tool") == ["bin/tool"]
  expect find_in("tool", "/usr/bin/env python3 bin/tool") == ["bin/tool"]
  expect find_in("a-very-long-too", "/bin/awk -f a-very-long-tool-name")
    == ["a-very-long-tool-name"]
  expect find_in("python3.11", "/usr/bin/python3.11 -uB bin/tool other") == ["bin/tool"]
  expect find_in("bash", "bash -e -- tool") == ["tool"]
}

test "a script that's only mentioned isn't running" {
  expect find_in("cat", "cat bin/tool") == []
  expect find_in("cat", "/bin/cat bin/cat") == []
  expect find_in("timeout", "timeout 5 bin/tool") == []
  expect find_in("sh", each("sh -c bin/tool", "sh -en bin/tool", "sh - bin/tool", "sh", "")) == []
  expect find_in("perl", "perl -c bin/tool") == []
  expect find_in("python3", "python3 -m pytest bin/tool") == []
  expect find_in("pytest", "/usr/bin/python3 /usr/bin/pytest bin/tool") == ["/usr/bin/pytest"]
}

fn script_paths(known: KnownScripts? = none) -> List<Text> {
  found = procfs.sample(7, known: known) else panic("no sample")
  found.scripts.map(script => script.file.path)
}

test "a script's path starts from the current folder or from PWD, if they don't disagree" {
  add_process()
  file_details.make_symlink("/data", "/proc/7/task/7/cwd")
  put("/proc/7/task/7/environ", "PWD=/bin\0")
  put("/proc/7/task/7/cmdline", "sh\0tool\0")
  expect script_paths() == ["/bin/tool"]
  put("/data/tool", "")
  expect script_paths() == []
  put("/proc/7/task/7/environ", "")
  expect script_paths() == ["/data/tool"]
}

fn link(name: Str, target: Str) {
  at = files.anywhere("/proc/7/task/7/{name}")
  io.remove(at)
  file_details.make_symlink(files.anywhere(target), at)
}

fn hold(number: Int, path: Str, closes_on_exec: Bool) {
  put(path, "")
  link("fd/{number}", path)
  put("/proc/7/task/7/fdinfo/{number}", if closes_on_exec { "flags: 02100000" } else { "flags: 0" })
}

// Bash keeps its script at the highest number that its limit allows, and others at the first that's
// free. A subshell closes it.
table Shell     | program: Str | script_number: Int? {
  bash          | "/bin/bash"  | 255
  limited_bash  | "/bin/bash"  | 63
  bash_subshell | "/bin/bash"  | none
  dash          | "/bin/dash"  | 11
  dash_subshell | "/bin/dash"  | none
}

type Number = Int where 10 <= it <= 300 and it != 11 and it != 63 and it != 255
type SavedNumber = Int where 12 <= it <= 20

// The script opened or inherited this file, or else the shell set it aside from a stream.
type Namesake = opened(Number) | saved(SavedNumber)

test "a shell's script is the one that it runs, whatever else it holds under that name" (
  shell: Shell,
  is_link: Bool,
  namesakes: List<Namesake>,
) {
  add_process()
  script = if is_link { "/build/real" } else { "/build/sync" }
  for path in [script, shell.program] { put(path, "") }
  if is_link { file_details.make_symlink("real", "/build/sync") }
  link("cwd", "/build")
  link("exe", shell.program)
  put("/proc/7/task/7/cmdline", "sh\0./sync\0")
  if shell.script_number is some(number) {
    hold(number, script, closes_on_exec: true)
  } else {
    put("/proc/7/task/7/stat", stat_line("sh", 4096).replace("4194304", "4194368"))
  }

  for namesake in namesakes {
    match namesake {
      :opened(number) => hold(number, "/lock/sync", closes_on_exec: false)
      :saved(number) => hold(number, "/logs/sync", closes_on_exec: true)
    }
  }

  expect script_paths() == [script]
}

fn set_title(name: Str, line: Str) {
  put("/proc/7/task/7/stat", stat_line(name, 4096))
  put("/proc/7/task/7/cmdline", line.replace(" ", "\0"))
}

test "a process runs the scripts whose #! lines explain its arguments" {
  add_process()
  put_program("/build/sync", "#!/bin/env -S awk -f")
  put_program("/tests/sync", "#!/bin/lint /build/sync")
  put_program("/tests/case", "#!/build/sync -x")
  put_program("/build/foreign", "MZ")
  cases: List<(Text, Text, Text)> = [
    ("awk", "awk -f /build/sync /tests/case", "/build/sync"),
    ("awk", "awk -f /data/words /build/sync", ""),
    ("sync", "/bin/lint /build/sync /tests/sync", "/tests/sync"),
    ("sync", "/bin/lint ***** /tests/sync", "/tests/sync"),
    ("sync", "/bin/lint /build/sync", ""),
    ("words", "/bin/lint /data/words", ""),
    ("awk", "awk -f /build/sync -x /tests/case", "/build/sync /tests/case"),
    ("foreign", "/bin/emulator /build/foreign", "/build/foreign"),
  ]

  (name, line, expected) = each(cases)
  set_title(name, line)
  expect script_paths().join(" ") == expected
}

test "a file that can't be executed isn't taken for a script that was" {
  add_process()
  put_program("/build/sync", "#!/bin/perl")
  put("/lock/sync", "")
  link("cwd", "/lock")
  put("/proc/7/task/7/environ", "PWD=/build\0")
  set_title("sync", "/bin/perl ./sync")
  expect script_paths() == ["/build/sync"]
}

test "a script is still known once it has replaced its title, but isn't guessed" {
  add_process()
  put_program("/build/sync", "#!/bin/perl")
  set_title("sync", "/bin/perl /build/sync")
  known = procfs.sample(7).map(KnownScripts.of)
  set_title("sync", each("mydaemon", "/build/sync"))
  expect script_paths(known) == ["/build/sync"]
  expect script_paths() == []
}
