import file_details
import system { FakeDisk }
import ./fake_proc { add_process, image, maps, put, stat_line }

with Fs, Disk, FileInfo, FileControl = FakeDisk.new()

fn file_at(path: Str) -> File { files.resolve(path) else panic("no file at {path}") }

fn script_paths(known: KnownScripts? = none) -> List<Text> {
  found = sample(7, known: known) else panic("no sample")
  found.scripts.map(script => script.file.path)
}

fn expected_sample() -> Sample {
  Sample {
    id: ProcessId { pid: 7, started: 24686 },
    arguments: ["tool", "", "a b"],
    image,
    program: file_at("/bin/tool"),
    loaded: [file_at("/bin/tool")],
    mapped: [file_at("/bin/tool"), file_at("/data/two\nlines x")],
    open: [Descriptor { number: 3, file: file_at("/data/words") }],
    children: [20, 21, 22],
  }
}

test "a sample has the program, the mappings, the open files and every thread's children" {
  add_process()
  expect sample(7) == expected_sample()
}

test "a process is still sampled after its first thread exits" {
  add_process()
  put("/proc/7/task/7/stat", stat_line("tool", 0))
  put("/proc/7/task/7/maps", "")
  expect sample(7) == expected_sample()
}

test "there's no sample of a process that's gone, or is between programs" {
  add_process()
  for thread in [7, 8] { put("/proc/7/task/{thread}/stat", stat_line("tool", 0)) }
  expect sample(7) is none
  expect sample(9) is none
}

test "a sample is dropped if the program changed while it was taken" {
  add_process()
  for _ in 0..2 {
    Fs.read.answer_next(:ok(stat_line("harness", 8192).into_bytes()))
  }

  expect sample(7) is none
}

test "a preloaded library is noticed" {
  add_process()
  put("/proc/7/task/7/environ", each("A=1\0LD_PRELOAD=x.so\0", "LD_AUDIT=x.so\0"))
  expect sample(7)?.has_preload == true
}

test "a module that's loaded before the script counts as a preload" {
  add_process()
  (line, expected) = each(
    ("perl -wMDevel::Cover /bin/tool", true),
    ("node --require hook /bin/tool", true),
    ("perl -IModules /bin/tool -M", false),
  )

  put("/proc/7/task/7/cmdline", line.replace(" ", "\0"))
  expect sample(7)?.has_preload == expected
}

test "a descriptor that an exec would close is noticed" {
  add_process()
  put("/proc/7/task/7/fdinfo/3", "pos:\t0\nflags:\t02100000\nmnt_id:\t25\n")
  expect sample(7) == Sample { ..expected_sample(), closed_on_exec: Set.of([3]) }
}

test "a descriptor that turns to another file and back doesn't mix the two" {
  add_process()
  Disk.real_path.answer_next(:failed(:missing))  // The current folder is looked up first.
  Disk.real_path.answer_next(:ok("/bin/tool"))
  expect sample(7)?.open == []
}

test "a sample is unsteady if the children or the descriptors change while it's taken" {
  add_process()
  all_numbers: List<Text> = ["3", "4", "5"]
  listings: List<List<Text>> = each([["7"], ["7"], all_numbers], [["7"], ["7", "8"], ["3"]])
  for names in listings { Fs.list.answer_next(:ok(names)) }
  expect sample(7)?.is_steady == false
}

test "a hidden process still shows its children" {
  add_process()
  Fs.denied = ["/proc/7/task/7/environ"]
  id = expected_sample().id
  expect sample(7) == Sample { id, arguments: ["tool"], children: [20, 21, 22], is_hidden: true }
}

test "a pid that's used again is another process" {
  add_process()
  expect exists(ProcessId { pid: 7, started: 24686 })
  expect not exists(ProcessId { pid: 7, started: 5 })
}

test "an error is passed on, unless the process was reaped during the read" {
  add_process()
  Fs.read.answer_next(:failed(:other))
  expect sample(9) is none
  Fs.read.answer_next(:failed(:other))
  expect sample(7) fails io.Error { reason: :other, .. }
}

test "a script's path starts from the current folder or from PWD, if they don't disagree" {
  add_process()
  file_details.make_symlink("/data", "/proc/7/task/7/cwd")
  put("/proc/7/task/7/environ", "PWD=/bin\0")
  put("/proc/7/task/7/cmdline", "sh\0tool\0")
  expect script_paths() == ["/bin/tool"]
  put("/data/tool", "")
  expect script_paths() == []
  put("/proc/7/task/7/environ", "")
  expect script_paths() == ["/data/tool"]
}

test "a process is at rest until one of its threads runs" {
  add_process()
  expect rest(7) is none
  for thread in [7, 8] { put("/proc/7/task/{thread}/schedstat", "1200 90 5\n") }
  before = rest(7)
  expect before is not none and rest(7) == before
  put("/proc/7/task/8/schedstat", "1300 90 6\n")
  expect rest(7) != before
  put("/proc/7/task/8/stat", stat_line("tool", 4096).replace(") S", ") R"))
  expect rest(7) is none
}

test "a shell is busy unless it slept through the whole sample" {
  add_process()
  put("/proc/7/task/7/cmdline", "sh\0")
  for thread in [7, 8] { put("/proc/7/task/{thread}/schedstat", "1200 90 5\n") }
  before = rest(7)
  expect sample(7, before)?.is_busy_shell == false
  put("/proc/7/task/7/schedstat", "1300 90 6\n")
  expect sample(7, each(before, none))?.is_busy_shell == true
}

test "the kernel's own files aren't dependencies" {
  add_process()
  path = each("/sys/kernel/btf/vmlinux", "/proc/kcore")
  put(path, "")
  match each("r--p", "rw-s", "r-xp", "open") {
    "open" => file_details.make_symlink(files.anywhere(path), "/proc/7/task/7/fd/6")
    permissions => put("/proc/7/task/7/maps", "{maps}\n0-1 {permissions} 0 0 0 {path}")
  }

  expect sample(7) == expected_sample()
}

fn link(name: Str, target: Str) {
  at = files.anywhere("/proc/7/task/7/{name}")
  io.remove(at)
  file_details.make_symlink(files.anywhere(target), at)
}

fn hold(number: Int, path: Str, closes_on_exec: Bool) {
  put(path, "")
  link("fd/{number}", path)
  put("/proc/7/task/7/fdinfo/{number}", if closes_on_exec { "flags: 02100000" } else { "flags: 0" })
}

// Bash keeps its script at the highest number that its limit allows, and others at the first that's
// free. A subshell closes it.
table Shell     | program: Str | script_number: Int? {
  bash          | "/bin/bash"  | 255
  limited_bash  | "/bin/bash"  | 63
  bash_subshell | "/bin/bash"  | none
  dash          | "/bin/dash"  | 11
  dash_subshell | "/bin/dash"  | none
}

type Number = Int where 10 <= it <= 300 and it != 11 and it != 63 and it != 255
type SavedNumber = Int where 12 <= it <= 20

// The script opened or inherited this file, or else the shell set it aside from a stream.
type Namesake = opened(Number) | saved(SavedNumber)

test "a shell's script is the one that it runs, whatever else it holds under that name" (
  shell: Shell,
  is_link: Bool,
  namesakes: List<Namesake>,
) {
  add_process()
  script = if is_link { "/build/real" } else { "/build/sync" }
  for path in [script, shell.program] { put(path, "") }
  if is_link { file_details.make_symlink("real", "/build/sync") }
  link("cwd", "/build")
  link("exe", shell.program)
  put("/proc/7/task/7/cmdline", "sh\0./sync\0")
  if shell.script_number is some(number) {
    hold(number, script, closes_on_exec: true)
  } else {
    put("/proc/7/task/7/stat", stat_line("sh", 4096).replace("4194304", "4194368"))
  }

  for namesake in namesakes {
    match namesake {
      :opened(number) => hold(number, "/lock/sync", closes_on_exec: false)
      :saved(number) => hold(number, "/logs/sync", closes_on_exec: true)
    }
  }

  expect script_paths() == [script]
}

fn put_program(path: Str, text: Str) {
  put(path, text)
  file_details.chmod(files.anywhere(path), 0o755)
}

fn set_title(name: Str, line: Str) {
  put("/proc/7/task/7/stat", stat_line(name, 4096))
  put("/proc/7/task/7/cmdline", line.replace(" ", "\0"))
}

test "a process runs the scripts whose #! lines explain its arguments" {
  add_process()
  put_program("/build/sync", "#!/bin/env -S awk -f")
  put_program("/tests/sync", "#!/bin/lint /build/sync")
  put_program("/tests/case", "#!/build/sync -x")
  put_program("/build/foreign", "MZ")
  cases: List<(Text, Text, Text)> = [
    ("awk", "awk -f /build/sync /tests/case", "/build/sync"),
    ("awk", "awk -f /data/words /build/sync", ""),
    ("sync", "/bin/lint /build/sync /tests/sync", "/tests/sync"),
    ("sync", "/bin/lint ***** /tests/sync", "/tests/sync"),
    ("sync", "/bin/lint /build/sync", ""),
    ("words", "/bin/lint /data/words", ""),
    ("awk", "awk -f /build/sync -x /tests/case", "/build/sync /tests/case"),
    ("foreign", "/bin/emulator /build/foreign", "/build/foreign"),
  ]

  (name, line, expected) = each(cases)
  set_title(name, line)
  expect script_paths().join(" ") == expected
}

test "a file that can't be executed isn't taken for a script that was" {
  add_process()
  put_program("/build/sync", "#!/bin/perl")
  put("/lock/sync", "")
  link("cwd", "/lock")
  put("/proc/7/task/7/environ", "PWD=/build\0")
  set_title("sync", "/bin/perl ./sync")
  expect script_paths() == ["/build/sync"]
}

test "a script is still known once it has replaced its title, but isn't guessed" {
  add_process()
  put_program("/build/sync", "#!/bin/perl")
  set_title("sync", "/bin/perl /build/sync")
  known = sample(7).map(KnownScripts.of)
  set_title("sync", each("mydaemon", "/build/sync"))
  expect script_paths(known) == ["/build/sync"]
  expect script_paths() == []
}
