// Reads a script's #! line, and tells which command lines can come of it.
import system
import ./files { file_name }
import ./statuses { is_named_after }
import ./variables { variable }

// The kernel reads no more of the line than this.
const max_line_bytes = 255
pub const max_words = max_line_bytes / 2

const blanks = ascii_set(" \t")

// The kernel passes all that follows the interpreter as one argument.
pub data Shebang { interpreter: Text, argument: Text? }

pub fn parse(header: [u8]) -> Shebang? {
  bytes = (try header.first_items(max_line_bytes).strip_prefix("#!")).cut('\n').0.cut(0).0
  text = system.decode_file_name(bytes)
  line = text.trim_chars(blanks)
  gap = line.find_in(blanks) else return Shebang { interpreter: line, argument: none }
  Shebang { interpreter: line[..gap], argument: line[gap..].trim_chars(blanks) }
}

// Whether a process's first arguments are what this line puts before its script's path.
pub fn Shebang.starts(self, given: [Text], process_name: Str, environment: Str) -> Bool {
  [program, ..] = given else return false
  @leads_to(given, environment) or @commands(environment).any(command => {
    // A shim hands over to a program of its own name, and `env -a` replaces the first argument.
    [word, ..] = command else return false
    is_namesake = program.starts_with("/") and file_name(program) == file_name(word)
    (is_namesake or is_named_after(process_name, word)) and fits(command[1..], given[1..])
  })
}

// Whether these words are this line's command. One such as `nice awk -f` goes on to run its own
// last words.
pub fn Shebang.leads_to(self, given: [Text], environment: Str) -> Bool {
  [program, ..] = given else return false
  for command in @commands(environment) {
    for at, word in command {
      // A last word may be an option's value, as in `uv run --with black`. No later word would have
      // to fit, so `black script`, which only reads the script, would seem to run it.
      if 0 < at == command.size - 1 and may_take_value(command[at - 1]) { continue }
      if is_found_at(word, program, environment) and fits(command[at + 1..], given[1..]) {
        return true
      }
    }
  }

  false
}

fn may_take_value(word: Str) -> Bool {
  if word.starts_with("--") {
    word != "--" and not word.has('=')
  } else {
    word.starts_with("-") and word.size == 2
  }
}

// An interpreter that's a script itself is given by the path that env found for it.
fn is_found_at(word: Str, path: Str, environment: Str) -> Bool {
  folders = variable(environment, "PATH") else "/bin:/usr/bin"
  word == path or folders.split(':').any(folder => "{folder}/{word}" == path)
}

// This stands for the value of a variable that env may have changed since it expanded it.
const unknown = "\0"

fn fits(words: [Text], given: [Text]) -> Bool {
  var matched_counts = Set.of([0])
  for word in words {
    (start, rest) = word.cut(0)
    may_vanish = rest is not none and word.replace(unknown, "").is_empty()
    var next = if may_vanish { matched_counts } else { Set<Int>() }
    for count in matched_counts {
      argument = given.get(count) else continue
      if argument == word or (rest is not none and argument.starts_with(start)) {
        next.add(count + 1)
      }
    }

    matched_counts = next
  }

  matched_counts.has(given.size)
}

// Returns what the kernel runs and, if that's env, what env may run.
fn Shebang.commands(self, environment: Str) -> List<List<Text>> {
  argument = @argument else return [[@interpreter]]
  var commands: List<List<Text>> = [[@interpreter, argument]]
  if file_name(@interpreter) != "env" { return commands }
  text = string_to_split(argument) else return commands + [[argument]]
  words = split(text, name => variable(environment, name))
  command = after_env_options(words)
  commands.push(command)
  if command != words { commands.push(after_env_options(split(text, _ => unknown))) }
  commands
}

// Finds the value of -S or --split-string.
fn string_to_split(argument: Str) -> Str? {
  if argument.starts_with("--") {
    argument.cut('=').1
  } else {
    (try argument.strip_prefix("-")).cut('S').1
  }
}

const letters_with_values = ascii_set("aCu")
const options_with_values: List<Text> = ["--argv0", "--chdir", "--unset"]

fn after_env_options(words: [Text]) -> List<Text> {
  var is_value = false
  for at, word in words {
    if is_value {
      is_value = false
    } else if word.starts_with("--") {
      is_value = word != "--" and options_with_values.any(option => option.starts_with(word))
    } else if word.starts_with("-") {
      is_value = word.find_in(letters_with_values) == word.size - 1
    } else if not word.has('=') {
      return words[at..]
    }
  }

  []
}

table unescaped(letter: Char) -> Char {
  'f'  => '\u{c}'
  'n'  => '\n'
  'r'  => '\r'
  't'  => '\t'
  'v'  => '\u{b}'
  '_'  => ' '
  else => letter
}

// Splits a text as `env -S` does, which isn't quite as a shell would.
fn split(text: Str, value_of: fn(Str) -> Text?) -> List<Text> {
  var rest = text.char_list().reversed()
  var pieces = List<Text?>()  // There's a none between words.
  var quote: Char? = none
  while rest.pop() is some(char) {
    match char {
      '"' | '\'' if quote is none or quote == char => {
        quote = if quote is none { char } else { none }
        pieces.push("")
      }
      ' ' | '\t'..='\r' if quote is none => pieces.push(none)
      '#' if pieces.last() is not some(some(_)) => break
      '\\' if quote != '\'' or rest.last() is some('\\' | '\'') => match rest.pop() {
        none | some('c') => break
        some('_') if quote is none => pieces.push(none)
        some(letter) => pieces.push("{unescaped(letter)}")
      }
      '$' if quote != '\'' => {
        var name = ""
        while rest.pop() is some(next) and next != '}' { name.push_char(next) }
        if value_of(name.trim_prefix("\{")) is some(value) { pieces.push(value) }
      }
      else => pieces.push("{char}")
    }
  }

  pieces
    .split_where(piece => piece is none)
    .filter(word => not word.is_empty())
    .map(word => word.filter_map(piece => piece).join(""))
}
