// Finds the script that an interpreter is running. A program that only has a script among its
// arguments, such as a linter or `timeout`, isn't running it.

// The kernel cuts a process's name to this many bytes.
const max_name_bytes = 15

const shells: List<Text> = ["sh", "dash", "bash", "ash", "ksh", "zsh"]

// Each interpreter has the one-letter options that take no value and still run the script.
table plain_options(interpreter: Str) -> Str? {
  "sh"               => "aefuvx"
  "python" or "pypy" => "bBdEIOqsSu"
  "perl"             => "tTwW"
  "ruby"             => "w"
  "node" or "nodejs" or "lua" or "luajit" or "php" or "tclsh" => ""
  else               => none
}

const version_chars = ascii_set("0123456789.")

pub fn file_name(path: Str) -> Str { path.cut_last('/').1 else path }

// Returns the program's name without its version. Every shell is "sh".
fn family(program: Str) -> Str {
  name = file_name(program).trim_chars(version_chars)
  if shells.has(name) { "sh" } else { name }
}

pub fn is_shell(arguments: [Text]) -> Bool {
  arguments is [program, ..] and family(program) == "sh"
}

fn is_named_after(name: Str, path: Str) -> Bool {
  file_name(path).bytes.first_items(max_name_bytes) == name.bytes
}

// For a #! line, the kernel names the process after the script, and puts the script's path after
// the interpreter and its one optional argument.
fn started_by_kernel(name: Str, arguments: [Text]) -> Text? {
  [interpreter, ..] = arguments else return none
  if is_named_after(name, interpreter) { return none }
  try arguments[1..].first_items(2).first_where(path => is_named_after(name, path))
}

// Gives up at any other option, since with `sh -n` or `python -m` the operand isn't what runs.
fn given_to_interpreter(arguments: [Text]) -> Text? {
  [interpreter, ..] = arguments else return none
  allowed = try plain_options(family(interpreter))
  for argument in arguments[1..] {
    if argument == "--" { continue }
    letters = argument.strip_prefix("-") else return argument
    if letters.is_empty() or not letters.bytes.all(letter => allowed.bytes.has(letter)) { break }
  }

  none
}

// Returns the script's path, as it's written in the arguments of the process with this name.
pub fn find(name: Str, arguments: [Text]) -> Text? {
  started_by_kernel(name, arguments) else given_to_interpreter(arguments)
}
