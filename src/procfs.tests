import file_details
import system { FakeDisk }
import ./fake_proc { add_process, image, maps, put, stat_line }
import ./helpers { file_at }

with Fs, Disk, FileInfo, FileControl = FakeDisk.new()

fn expected_sample() -> Sample {
  Sample {
    id: ProcessId { pid: 7, started: 24686 },
    arguments: ["tool", "", "a b"],
    image,
    program: file_at("/bin/tool"),
    loaded: [file_at("/bin/tool")],
    mapped: [file_at("/bin/tool"), file_at("/data/two\nlines x")],
    open: [Descriptor { number: 3, file: file_at("/data/words") }],
    children: [20, 21, 22],
  }
}

test "a sample has the program, the mappings, the open files and every thread's children" {
  add_process()
  expect sample(7) == expected_sample()
}

test "a process is still sampled after its first thread exits" {
  add_process()
  put("/proc/7/task/7/stat", stat_line("tool", 0))
  put("/proc/7/task/7/maps", "")
  expect sample(7) == expected_sample()
}

test "there's no sample of a process that's gone, or is between programs" {
  add_process()
  for thread in [7, 8] { put("/proc/7/task/{thread}/stat", stat_line("tool", 0)) }
  expect sample(7) is none
  expect sample(9) is none
}

test "a sample is dropped if the program changed while it was taken" {
  add_process()
  for _ in 0..2 {
    Fs.read.answer_next(:ok(stat_line("harness", 8192).into_bytes()))
  }

  expect sample(7) is none
}

test "a preloaded library is noticed" {
  add_process()
  put("/proc/7/task/7/environ", each("A=1\0LD_PRELOAD=x.so\0", "LD_AUDIT=x.so\0"))
  expect sample(7)?.has_preload == true
}

test "a module that's loaded before the script counts as a preload" {
  add_process()
  (line, expected) = each(
    ("perl -wMDevel::Cover /bin/tool", true),
    ("node --require hook /bin/tool", true),
    ("perl -IModules /bin/tool -M", false),
  )

  put("/proc/7/task/7/cmdline", line.replace(" ", "\0"))
  expect sample(7)?.has_preload == expected
}

test "a descriptor that an exec would close is noticed" {
  add_process()
  put("/proc/7/task/7/fdinfo/3", "pos:\t0\nflags:\t02100000\nmnt_id:\t25\n")
  expect sample(7) == Sample { ..expected_sample(), closed_on_exec: Set.of([3]) }
}

test "a descriptor that turns to another file and back doesn't mix the two" {
  add_process()
  Disk.real_path.answer_next(:failed(:missing))  // The current folder is looked up first.
  Disk.real_path.answer_next(:ok("/bin/tool"))
  expect sample(7)?.open == []
}

test "a sample is unsteady if the children or the descriptors change while it's taken" {
  add_process()
  all_numbers: List<Text> = ["3", "4", "5"]
  listings: List<List<Text>> = each([["7"], ["7"], all_numbers], [["7"], ["7", "8"], ["3"]])
  for names in listings { Fs.list.answer_next(:ok(names)) }
  expect sample(7)?.is_steady == false
}

test "a hidden process still shows its children" {
  add_process()
  Fs.denied = ["/proc/7/task/7/environ"]
  id = expected_sample().id
  expect sample(7) == Sample { id, arguments: ["tool"], children: [20, 21, 22], is_hidden: true }
}

test "a pid that's used again is another process" {
  add_process()
  expect exists(ProcessId { pid: 7, started: 24686 })
  expect not exists(ProcessId { pid: 7, started: 5 })
}

test "an error is passed on, unless the process was reaped during the read" {
  add_process()
  Fs.read.answer_next(:failed(:other))
  expect sample(9) is none
  Fs.read.answer_next(:failed(:other))
  expect sample(7) fails io.Error { reason: :other, .. }
}

test "a process is at rest until one of its threads runs" {
  add_process()
  expect rest(7) is none
  for thread in [7, 8] { put("/proc/7/task/{thread}/schedstat", "1200 90 5\n") }
  before = rest(7)
  expect before is not none and rest(7) == before
  put("/proc/7/task/8/schedstat", "1300 90 6\n")
  expect rest(7) != before
  put("/proc/7/task/8/stat", stat_line("tool", 4096).replace(") S", ") R"))
  expect rest(7) is none
}

test "a shell is busy unless it slept through the whole sample" {
  add_process()
  put("/proc/7/task/7/cmdline", "sh\0")
  for thread in [7, 8] { put("/proc/7/task/{thread}/schedstat", "1200 90 5\n") }
  before = rest(7)
  expect sample(7, before)?.is_busy_shell == false
  put("/proc/7/task/7/schedstat", "1300 90 6\n")
  expect sample(7, each(before, none))?.is_busy_shell == true
}

test "the kernel's own files aren't dependencies" {
  add_process()
  path = each("/sys/kernel/btf/vmlinux", "/proc/kcore")
  put(path, "")
  match each("r--p", "rw-s", "r-xp", "open") {
    "open" => file_details.make_symlink(files.anywhere(path), "/proc/7/task/7/fd/6")
    permissions => put("/proc/7/task/7/maps", "{maps}\n0-1 {permissions} 0 0 0 {path}")
  }

  expect sample(7) == expected_sample()
}
