const environment = "PATH=/opt:/bin\0WORDS=a b\0"

// The arguments have a | between them.
fn line_starts(line: Str, arguments: Str) -> Bool {
  given = arguments.split('|').map(word => "{word}")
  parse("#!{line}\nmore")?.starts(given, file_name(given[0]), environment) == true
}

test "a line is read as the kernel reads it" {
  expect parse("#! \t/bin/awk  -v a=1 -f \nmore")
    == Shebang { interpreter: "/bin/awk", argument: "-v a=1 -f" }
  expect parse("#!/bin/sh") == Shebang { interpreter: "/bin/sh", argument: none }
  expect parse("#!/a {"b".repeat(300)}")?.argument == "b".repeat(250)
  expect parse(each("", "#", " #!/bin/sh")) is none
}

test "a line starts its interpreter, with its options" {
  (line, arguments) = each(
    ("/bin/awk -v a -f", "/bin/awk|-v a -f"),
    ("/bin/env -S awk -f", "/bin/env|-S awk -f"),
    ("/bin/env awk", "awk"),
    ("/bin/env -vS -iu A --unset B --chdir=/ C=1 awk -f", "/versions/2/awk|-f"),
    (
      `/bin/env -S awk '' '${WORDS}\n' "${WORDS}\t"x ${UNSET} a#b #c`,
      `awk||${WORDS}\n|` + "a b\tx|a#b",
    ),
    (`/bin/env -S -i awk -v${GONE} ${GONE} ${UNSET} -f`, "awk|-v1|1|-f"),
    ("/bin/env -S stdbuf -oL awk", "awk"),
  )

  expect line_starts(line, arguments)
  expect parse("#!/bin/env -S -a title awk -f")?.starts(["title", "-f"], "awk", "") == true
}

test "it doesn't start another program, or its own with other options" {
  (line, arguments) = each(
    ("/bin/env -S awk -f", "awk|-f|lint"),
    ("/bin/env -S awk -f", "grep|-f"),
    ("/bin/env -S awk -f", "timeout|5|awk|-f"),
    ("/bin/env bash", "grep|bash"),
    ("/bin/env -S -u cat awk", "cat"),
    ("/bin/env -S uv run --with black", "black"),
    ("/bin/env -S deno run", "/tests/run"),
    (`/bin/env -S perl ${UNSET}`, "perl|-c"),
    (`/bin/env -S -i perl ${UNSET}`, "cat"),
  )

  expect not line_starts(line, arguments)
}

test "any words come back from their quotes" (words: List<Text>) {
  quoted = words.map(word => "'{word.replace(`\`, `\\`).replace("'", `\'`)}'")
  expect split(quoted.join(each(" ", `\_`)), _ => none) == words
}

test "a line of any bytes starts what the kernel would run" (bytes: List<u8>) {
  line =
    parse(concat([each("#!/bin/env -S", "#!/bin/env --", "#!/a b"), bytes])) else panic("no line")
  expect line.starts([line.interpreter, line.argument else panic("no argument")], "", environment)
}
