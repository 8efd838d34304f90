import ./interpreters { operand }
import ./manuals { Manual }

fn find(name: Str, arguments: [Text]) -> Text? {
  arguments[try (operand(arguments) else namesake(name, arguments))]
}

fn find_in(name: Str, line: Str) -> Text? { find(name, line.words().map(word => "{word}")) }

test "a script is found however it was started" {
  expect find_in("tool", "/bin/sh ./tool x") == "./tool"
  expect find_in("tool", "/usr/bin/awk -f bin/tool") == "bin/tool"
  expect find_in("tool", "/usr/bin/env python3 bin/tool") == "bin/tool"
  expect find_in("a-very-long-too", "/bin/awk -f a-very-long-tool-name") == "a-very-long-tool-name"
  expect find_in("python3.11", "/usr/bin/python3.11 -uB bin/tool other") == "bin/tool"
  expect find_in("bash", "bash -e -- tool") == "tool"
}

test "a script that's only mentioned isn't running" {
  expect find_in("cat", "cat bin/tool") is none
  expect find_in("cat", "/bin/cat bin/cat") is none
  expect find_in("timeout", "timeout 5 bin/tool") is none
  expect find_in("sh", each("sh -c bin/tool", "sh -en bin/tool", "sh - bin/tool", "sh", "")) is none
  expect find_in("perl", "perl -c bin/tool") is none
  expect find_in("python3", "python3 -m pytest bin/tool") is none
  expect find_in("pytest", "/usr/bin/python3 /usr/bin/pytest bin/tool") == "/usr/bin/pytest"
}

test "the operand is the script just if every option before it still runs it" {
  manual = each(Manual.all)
  running = manual.running.split(',').list()
  options = running + manual.not_running.split(',').list()
  for first in options {
    for second in options {
      line = "{manual.name} {first} {second} tool -c other"
      expected: Text? = if running.has(first) and running.has(second) { "tool" } else { none }
      expect (line, find_in(manual.name, line)) == (line, expected)
    }
  }
}

test "a word of any bytes is at worst an unknown option" (letters: Text) {
  arguments: List<Text> = [each(Manual.all).name, "-é{letters}", "tool"]
  expect find(arguments[0], arguments) is none
}
