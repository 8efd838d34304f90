test "rows are read as dpkg, rpm and pacman print them" {
  text = "# owners\nsed /bin/sed\n\na:amd64, b: /x: y/z\ndiversion by c from: /d\nc\t/a b\r\n"
  expect parse(text) == [
    Row { packages: ["sed"], path: "/bin/sed" },
    Row { packages: ["a", "b"], path: "/x: y/z" },
    Row { packages: ["c"], path: "/a b" },
  ]
}

test "a row needs a package and then an absolute path" {
  line = each("/bin/sed", "sed", "sed bin/sed", "/bin/sed sed", " /bin/sed", ": /x", "a /\0")
  expect parse("ok /ok\n{line}") fails BadLine { line_number: 2, problem: :not_a_row }
}

test "a path that isn't UTF-8 keeps its bytes" {
  path: List<u8> = ['/', 0xff]
  expect system.raw_name_bytes(parse(concat(["a ", path]))[0].path) == path
}
