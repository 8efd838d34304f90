import ./fake_proc { image, stat_line }

test "a name can't pass for other fields" {
  name = each("tool", "a) R 1 (b", "two\nlines", "")
  line = stat_line(name, 4096)
  expect parse(line) == Status { name, group: 7, session: 6, is_fork: false, started: 24686, image }
  expect is_resting(line)
}

test "a name is matched even if the kernel cuts it inside a character" {
  name = system.decode_file_name("синхронизация".bytes[..15])
  expect is_named_after(name, "build/синхронизация")
  expect not is_named_after(name, "build/синхрон")
}
