// Reads the command lines of common interpreters.
import ./files { file_name }

table family_of(name: Str) -> Str? {
  "sh" or "dash" or "bash" or "ash" or "ksh" or "zsh" => "sh"
  "python" or "pypy" => "python"
  "node" or "nodejs" => "node"
  "perl" or "ruby" or "lua" or "luajit" or "php" or "tclsh" => name
  else               => none
}

// Where an option's value is.
pub type Value =
  | absent
  | attached  // It's the rest of the word.
  | separate  // It's the next word.
  | either

// The options with which an interpreter still runs its script.
pub table value_of(interpreter: Str, option: Str) -> Value? {
  "sh"     | "-a" or "-e" or "-f" or "-h" or "-l" or "-m" or "-p" => :absent
  "sh"     | "-u" or "-v" or "-x" or "-B" or "-C" or "-E" or "-T" => :absent
  "sh"     | "--login" or "--noprofile" or "--norc" or "--posix" => :absent
  "sh"     | "-o" or "-O"                             => :separate
  "python" | "-b" or "-d" or "-q" or "-s" or "-u" or "-v" => :absent
  "python" | "-B" or "-E" or "-I" or "-O" or "-P" or "-S" => :absent
  "python" | "-W" or "-X"                             => :either
  "perl"   | "-t" or "-T" or "-w" or "-W" or "-X"     => :absent
  "perl"   | "-C" or "-d" or "-m" or "-M"             => :attached
  "perl"   | "-I"                                     => :either
  "ruby"   | "-w" or "--disable-gems"                 => :absent
  "ruby"   | "-W"                                     => :attached
  "ruby"   | "-E" or "-I" or "-r"                     => :either
  "node"   | "--enable-source-maps" or "--expose-gc"  => :absent
  "node"   | "--no-deprecation" or "--no-warnings" or "--trace-warnings" => :absent
  "node"   | "--max-old-space-size" or "--stack-size" => :attached
  "node"   | "-r" or "--import" or "--require"        => :either
  "node"   | "--experimental-loader" or "--loader"    => :either
  _        | _                                        => none
}

const version_chars = ascii_set("0123456789.")

// Returns none unless the program is an interpreter. Its name may end with a version.
pub fn family(arguments: [Text]) -> Text? {
  family_of(file_name(try arguments.first()).trim_chars(version_chars))
}

pub fn is_shell(arguments: [Text]) -> Bool { family(arguments) == "sh" }

// Splits a word such as -eo or --require=x into options, and says whether more follows each.
pub fn options_in(word: Str) -> List<(Text, Bool)> {
  if word.starts_with("--") { return [(word.cut('=').0, word.has('='))] }
  List.filled_by(word.size - 1, at => ("-{Char(word[at + 1])}", at + 2 < word.size))
}

data Invocation { script_at: Int, options: List<Text> }

// Gives up at an unknown option, since with `sh -n` or `python -m` the operand isn't what runs.
fn given_to_interpreter(arguments: [Text]) -> Invocation? {
  interpreter = try family(arguments)
  var values_due = 0, options = List<Text>()
  for at, word in arguments[1..] {
    if values_due > 0 {
      if word == "noexec" { return none }  // `sh -o noexec` is `sh -n`.
      values_due -= 1
      continue
    }

    if word == "-" { return none }
    if word == "--" { continue }
    is_option = word.starts_with("-") or (interpreter == "sh" and word.starts_with("+"))
    if not is_option { return Invocation { script_at: at + 1, options } }

    for (option, has_more) in options_in(word) {
      value = try value_of(interpreter, option)
      options.push(option)
      if value is :attached or (value is :either and has_more) { break }
      if value is not :absent { values_due += 1 }
    }
  }

  none
}

pub fn options_given(arguments: [Text]) -> List<Text> {
  given_to_interpreter(arguments)?.options else []
}

// Returns the position of the script, if the program is a listed interpreter.
pub fn operand(arguments: [Text]) -> Int? { given_to_interpreter(arguments)?.script_at }
