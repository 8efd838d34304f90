// Finds the script that an interpreter is running. A program that only has a script among its
// arguments, such as a linter or `timeout`, isn't running it.
import shlex
import ./files { file_name }
import ./statuses { is_named_after }

table family_of(name: Str) -> Str? {
  "sh" or "dash" or "bash" or "ash" or "ksh" or "zsh" => "sh"
  "python" or "pypy" => "python"
  "node" or "nodejs" => "node"
  "perl" or "ruby" or "lua" or "luajit" or "php" or "tclsh" => name
  else               => none
}

// Where an option's value is.
type Value =
  | absent
  | attached  // It's the rest of the word.
  | separate  // It's the next word.
  | either

// The options with which an interpreter still runs its script.
table value_of(interpreter: Str, option: Str) -> Value? {
  "sh"     | "-a" or "-e" or "-f" or "-h" or "-l" or "-m" or "-p" => :absent
  "sh"     | "-u" or "-v" or "-x" or "-B" or "-C" or "-E" or "-T" => :absent
  "sh"     | "--login" or "--noprofile" or "--norc" or "--posix" => :absent
  "sh"     | "-o" or "-O"                             => :separate
  "python" | "-b" or "-d" or "-q" or "-s" or "-u" or "-v" => :absent
  "python" | "-B" or "-E" or "-I" or "-O" or "-P" or "-S" => :absent
  "python" | "-W" or "-X"                             => :either
  "perl"   | "-t" or "-T" or "-w" or "-W" or "-X"     => :absent
  "perl"   | "-C" or "-d" or "-m" or "-M"             => :attached
  "perl"   | "-I"                                     => :either
  "ruby"   | "-w" or "--disable-gems"                 => :absent
  "ruby"   | "-W"                                     => :attached
  "ruby"   | "-E" or "-I" or "-r"                     => :either
  "node"   | "--enable-source-maps" or "--expose-gc"  => :absent
  "node"   | "--no-deprecation" or "--no-warnings" or "--trace-warnings" => :absent
  "node"   | "--max-old-space-size" or "--stack-size" => :attached
  "node"   | "-r" or "--import" or "--require"        => :either
  "node"   | "--experimental-loader" or "--loader"    => :either
  _        | _                                        => none
}

// These load a module before the script, as a coverage tool does.
table loads_module(interpreter: Str, option: Str) -> Bool {
  "perl"           | "-d" or "-m" or "-M"                  => true
  "ruby" or "node" | "-r" or "--import" or "--require"     => true
  "node"           | "--experimental-loader" or "--loader" => true
  _                | _                                     => false
}

const version_chars = ascii_set("0123456789.")

// Looks a name up in a process's environment, as /proc gives it.
pub fn variable(environment: Str, name: Str) -> Text? {
  for entry in environment.split(0) {
    if entry.cut('=') is (key, some(value)) and key == name { return value }
  }

  none
}

// Returns none unless the program is an interpreter. Its name may end with a version.
fn family(arguments: [Text]) -> Text? {
  family_of(file_name(try arguments.first()).trim_chars(version_chars))
}

pub fn is_shell(arguments: [Text]) -> Bool { family(arguments) == "sh" }

// For a #! line, the kernel names the process after the script, and puts the script's path after
// the interpreter and its one optional argument. Returns the position of such a path.
pub fn namesake(name: Str, arguments: [Text]) -> Int? {
  [interpreter, ..] = arguments else return none
  if is_named_after(name, interpreter) { return none }
  1 + try arguments[1..].first_items(2).find_where(path => is_named_after(name, path))
}

// Splits a word such as -eo or --require=x into options, and says whether more follows each.
fn options_in(word: Str) -> List<(Text, Bool)> {
  if word.starts_with("--") { return [(word.cut('=').0, word.has('='))] }
  List.filled_by(word.size - 1, at => ("-{Char(word[at + 1])}", at + 2 < word.size))
}

data Invocation { script_at: Int, options: List<Text> }

// Gives up at an unknown option, since with `sh -n` or `python -m` the operand isn't what runs.
fn given_to_interpreter(arguments: [Text]) -> Invocation? {
  interpreter = try family(arguments)
  var values_due = 0, options = List<Text>()
  for at, word in arguments[1..] {
    if values_due > 0 {
      if word == "noexec" { return none }  // `sh -o noexec` is `sh -n`.
      values_due -= 1
      continue
    }

    if word == "-" { return none }
    if word == "--" { continue }
    is_option = word.starts_with("-") or (interpreter == "sh" and word.starts_with("+"))
    if not is_option { return Invocation { script_at: at + 1, options } }

    for (option, has_more) in options_in(word) {
      value = try value_of(interpreter, option)
      options.push(option)
      if value is :attached or (value is :either and has_more) { break }
      if value is not :absent { values_due += 1 }
    }
  }

  none
}

fn options_given(arguments: [Text]) -> List<Text> {
  given_to_interpreter(arguments)?.options else []
}

pub fn preloads_module(arguments: [Text]) -> Bool {
  interpreter = family(arguments) else return false
  options_given(arguments).any(option => loads_module(interpreter, option))
}

// A module that a variable has an interpreter load.
pub data Module { interpreter: Text, name: Text }

const option_variables: List<(Text, Text)> = [
  ("perl", "PERL5OPT"),
  ("ruby", "RUBYOPT"),
  ("node", "NODE_OPTIONS"),
]

pub fn modules_in(environment: Str) -> Set<Module> {
  var found = Set<Module>()
  for (interpreter, key) in option_variables {
    text = variable(environment, key) else continue
    names = module_names(interpreter, option_words(interpreter, text))
    found.extend(names.map(name => Module { interpreter, name }))
  }

  found
}

// Node allows quotes. Perl needs no dashes, and Ruby doesn't need the first.
fn option_words(interpreter: Str, text: Str) -> List<Text> {
  if interpreter == "node" and shlex.split(text) is some(words) { return words }
  if interpreter == "perl" and text.trim_start().starts_with("-T") { return [] }
  var words = text.words().map(word => "{word}")
  for at, edit word in words {
    if not word.starts_with("-") and (at == 0 or interpreter == "perl") { word.insert(0, "-") }
  }

  words
}

// An unknown option is passed over, since it can't change which script runs.
fn module_names(interpreter: Str, words: [Text]) -> List<Text> {
  var names = List<Text>()
  for at, word in words {
    if not word.starts_with("-") { continue }
    for (option, has_more) in options_in(word) {
      value = value_of(interpreter, option)
      if loads_module(interpreter, option) {
        rest = word.cut_text(option[1..]).1?.trim_prefix("=")
        name: Text? = if has_more or value == :attached { rest } else { words.get(at + 1) }
        if name is some(given) { names.push(given) }
      }

      // Perl reads just one option from each word.
      if interpreter == "perl" or value is some(:attached | :either) { break }
    }
  }

  names
}

// Returns the interpreter whose variable a process heeds. Perl doesn't in taint mode.
pub fn variable_reader(program: Text?, arguments: [Text]) -> Text? {
  interpreter = try (family(arguments) else family([try program]))
  is_tainted =
    interpreter == "perl" and options_given(arguments).any(option => option is "-t" | "-T")
  if is_tainted { none } else { interpreter }
}

// Returns the position of the script, if the program is a listed interpreter.
pub fn operand(arguments: [Text]) -> Int? { given_to_interpreter(arguments)?.script_at }
