fn find_in(name: Str, line: Str) -> Text? { find(name, line.words().map(word => "{word}")) }

test "a script is found however it was started" {
  expect find_in("tool", "/bin/sh ./tool x") == "./tool"
  expect find_in("tool", "/usr/bin/awk -f bin/tool") == "bin/tool"
  expect find_in("tool", "/usr/bin/env python3 bin/tool") == "bin/tool"
  expect find_in("a-very-long-too", "/bin/awk -f a-very-long-tool-name") == "a-very-long-tool-name"
  expect find_in("python3.11", "/usr/bin/python3.11 -uB bin/tool other") == "bin/tool"
  expect find_in("bash", "bash -e -- tool") == "tool"
}

test "a script that's only mentioned isn't running" {
  expect find_in("cat", "cat bin/tool") is none
  expect find_in("cat", "/bin/cat bin/cat") is none
  expect find_in("timeout", "timeout 5 bin/tool") is none
  expect find_in("sh", each("sh -c bin/tool", "sh -en bin/tool", "sh - bin/tool", "sh", "")) is none
  expect find_in("perl", "perl -c bin/tool") is none
  expect find_in("python3", "python3 -m pytest bin/tool") is none
  expect find_in("pytest", "/usr/bin/python3 /usr/bin/pytest bin/tool") == "/usr/bin/pytest"
}
