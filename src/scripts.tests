fn find(name: Str, arguments: [Text]) -> Text? {
  arguments[try (operand(arguments) else namesake(name, arguments))]
}

fn find_in(name: Str, line: Str) -> Text? { find(name, line.words().map(word => "{word}")) }

test "a script is found however it was started" {
  expect find_in("tool", "/bin/sh ./tool x") == "./tool"
  expect find_in("tool", "/usr/bin/awk -f bin/tool") == "bin/tool"
  expect find_in("tool", "/usr/bin/env python3 bin/tool") == "bin/tool"
  expect find_in("a-very-long-too", "/bin/awk -f a-very-long-tool-name") == "a-very-long-tool-name"
  expect find_in("python3.11", "/usr/bin/python3.11 -uB bin/tool other") == "bin/tool"
  expect find_in("bash", "bash -e -- tool") == "tool"
}

test "a script that's only mentioned isn't running" {
  expect find_in("cat", "cat bin/tool") is none
  expect find_in("cat", "/bin/cat bin/cat") is none
  expect find_in("timeout", "timeout 5 bin/tool") is none
  expect find_in("sh", each("sh -c bin/tool", "sh -en bin/tool", "sh - bin/tool", "sh", "")) is none
  expect find_in("perl", "perl -c bin/tool") is none
  expect find_in("python3", "python3 -m pytest bin/tool") is none
  expect find_in("pytest", "/usr/bin/python3 /usr/bin/pytest bin/tool") == "/usr/bin/pytest"
}

// From each interpreter's manual: options that still run the script, and ones that don't.
table Manual | running: Str                                        | not_running: Str {
  bash       | "-x,+e,-o pipefail,-euo pipefail,-oe pipefail,-O extglob,-l,--norc,--posix" | "-n,-ec,-s,-o noexec,--version"
  python3    | "-u,-P,-W error,-Werror,-BX dev,-OO"                | "-c,-m,-Bm,-mpdb,-V,-"
  perl       | "-w,-T,-Ilib,-I lib,-wIlib,-Mblib,-CS,-d:NYTProf"   | "-c,-e,-wc,-v"
  ruby       | "-w,-Ilib,-I lib,-rjson,-r json,-W0,--disable-gems" | "-c,-e,-wc"
  node       | "--no-warnings,--expose-gc,--max-old-space-size=64,-r hook,--import=hook" | "-c,--check,-e,--eval=1"
}

test "the operand is the script just if every option before it still runs it" {
  manual = each(Manual.all)
  running = manual.running.split(',').list()
  options = running + manual.not_running.split(',').list()
  for first in options {
    for second in options {
      line = "{manual.name} {first} {second} tool -c other"
      expected: Text? = if running.has(first) and running.has(second) { "tool" } else { none }
      expect (line, find_in(manual.name, line)) == (line, expected)
    }
  }
}

test "a word of any bytes is at worst an unknown option" (letters: Text) {
  arguments: List<Text> = [each(Manual.all).name, "-é{letters}", "tool"]
  expect find(arguments[0], arguments) is none
}

fn names_in(environment: Str) -> Text {
  modules_in(environment).keys().map(each => "{each.interpreter}:{each.name}").join(",")
}

test names_in {
  "PERL5OPT=-Itests -MCover=a\t-mB"                       => "perl:Cover=a,perl:B"
  "PERL5OPT=w MCover -d:Prof"                             => "perl:Cover,perl::Prof"
  "PERL5OPT=-w -IModules -wMCover -r"                     => ""
  "PERL5OPT=-T -MCover"                                   => ""
  "RUBYOPT=--yjit -dwrcover -r json"                      => "ruby:cover,ruby:json"
  "RUBYOPT=rcover"                                        => "ruby:cover"
  "RUBYOPT=-Isrc -I root -W:no-deprecated --enable=frozen-string-literal" => ""
  `NODE_OPTIONS=--inspect "--require" "a b" -r c`         => "node:a b,node:c"
  "NODE_OPTIONS=--import=a --loader b"                    => "node:a,node:b"
  `NODE_OPTIONS=--title "a -r b" --max-old-space-size=64` => ""
  "OLD_PERL5OPT=-MCover\0RUBYOPT="                        => ""
}

test "an option loads a module in a variable just if it does on the command line" {
  (manual, key) =
    each((Manual.perl, "PERL5OPT"), (Manual.ruby, "RUBYOPT"), (Manual.node, "NODE_OPTIONS"))
  for options in manual.running.split(',') {
    arguments = "{manual.name} {options} tool".words().map(word => "{word}")
    expect (options, names_in("{key}={options}") != "") == (options, preloads_module(arguments))
  }
}

test "a variable of any bytes has at most its own interpreter's modules" (text: Text) {
  (interpreter, key) = each(option_variables)
  expect modules_in("{key}={text.cut(0).0}").all(found => found.interpreter == interpreter)
}
