// Puts the files of one process, number 7, in the /proc of a test's FakeDisk. They hold still.
import file_details
import io
import system { FakeDisk }
import ./files
import ./statuses { Image }

with Fs, Disk, FileInfo, FileControl = FakeDisk.new()

pub fn stat_line(name: Str, code_start: Int) -> Text {
  "7 ({name}) S 1 7 6 0 -1 4194304 64 0 1 0 0 0 0 0 20 0 1 0 24686 2654208 406 "
    + "18446744073709551615 {code_start} 94401589267385 140722985159776 0 0 0 0 0 65538\n"
}

pub const image = Image { code_start: 4096, code_end: 94401589267385, stack_start: 140722985159776 }

pub const maps = """
  55d0-55d1 r--p 00000000 fe:00 12      /bin/tool
  55d1-55d2 r-xp 00002000 fe:00 12      /bin/tool
  55d2-55d3 r--p 00004000 fe:00 12      /bin/tool
  55d3-55d4 rw-p 00000000 00:00 0       [heap]
  55d4-55d5 rw-p 00000000 00:00 0       [anon:bin/tool]
  7f00-7f01 r--s 00000000 fe:00 13      /data/two\\012lines x
  7f01-7f02 rw-s 00000000 00:01 14      /memfd:buffer (deleted)
  7f02-7f03 rw-p 00000000 00:00 0
  """

pub fn put(path: Str, text: Str) { Fs.files[path] = copy text.bytes }

fn add_thread(number: Int, children: Str) {
  folder = "/proc/7/task/{number}"
  put("{folder}/stat", stat_line("tool", 4096))
  put("{folder}/cmdline", "tool\0\0a b\0")
  put("{folder}/environ", "OLD_LD_PRELOAD=x\0LD_PRELOAD=\0")
  put("{folder}/maps", maps)
  put("{folder}/children", children)
  put("{folder}/fdinfo/3", "pos:\t0\nflags:\t0100000\nmnt_id:\t25\n")
  io.make_folders(files.anywhere("{folder}/fd"))
  links = [
    ("exe", "/bin/tool"),
    ("fd/3", "/data/words"),
    ("fd/4", "/data"),
    ("fd/5", "/proc/7/stat"),
  ]
  for (name, target) in links {
    file_details.make_symlink(files.anywhere(target), files.anywhere("{folder}/{name}"))
  }
}

pub fn add_process() {
  for path in ["/bin/tool", "/data/words", "/data/two\nlines x"] { put(path, "") }
  put("/proc/7/stat", stat_line("tool", 4096))
  add_thread(7, "20 21 ")
  add_thread(8, "22 ")
}
