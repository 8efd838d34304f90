// Reads the names of packages, and lists of dependencies.
import scan { Scanner }
import system

pub data BadLine { line_number: Int, problem: Problem }

pub table Problem | message: Str {
  not_a_name      | "expected a package's name"
  not_a_version   | "expected parentheses only around a version after a name, as in `sed (>= 4)`"
  not_a_choice    | "expected a name on each side of |"
  not_a_row       | "expected a package's name and then an absolute path"
  not_a_field     | "expected a field, or an indented line that continues one"
  no_package      | "expected a Package field in this stanza"
  second_package  | "expected a blank line between two Package fields"
}

const architectures: List<Text> = [
  "any", "all", "native", "alpha", "amd64", "arm64", "armel", "armhf", "hppa", "i386", "ia64",
  "loong64", "m68k", "mips", "mips64el", "mipsel", "powerpc", "ppc64", "ppc64el", "riscv64",
  "s390x", "sh4", "sparc64", "x32",
]

// Returns the name without the architecture or the colon that dpkg puts after it.
pub fn bare_name(word: Str) -> Text? {
  // Nothing else is dropped, so words that differ in anything else are never one package.
  claim if result is some(name) {
    word == name
      or word == name + ":"
      or (not name.has(':') and any architecture in architectures {
        word == name + ":" + architecture or word == name + ":" + architecture + ":"
      })
  }

  name = word.strip_suffix(":") else word
  (stem, rest) = name.cut(':')
  if stem.is_empty() or name.find_in(not_in_names) is not none { return none }
  if rest is some(suffix) and architectures.has(suffix) { stem } else { name }
}

const not_in_names = ascii_set("()|<>=/, \t")
const separators = ascii_set(", \t")

// Reads names that have commas or spaces between them. Returns none if a word isn't a name.
pub fn parse_names(text: Str) -> List<Text>? {
  var names = List<Text>()
  for word in text.split_in(separators) {
    if not word.is_empty() { names.push(try bare_name(word)) }
  }

  names
}

// One entry of a list. If it has several names, it's a choice among them.
pub data Dependency { names: List<Text> }

pub fn names_in(dependencies: [Dependency]) -> Set<Text> {
  var names = Set<Text>()
  for dependency in dependencies { names.extend(dependency.names) }
  names
}

const spaces = ascii_set(" \t\n")
const between_entries = ascii_set(", \t\n")
const after_names = ascii_set(",|() \t\n")
const parentheses = ascii_set("()")

data BadEntry { offset: Size, problem: Problem }

// Reads a name, and skips its version and the spaces that follow.
fn read_name(edit input: Scanner) -> Text {
  offset = input.offset()
  problem: Problem = match input.peek_byte() {
    some('|') => :not_a_choice
    some('(' | ')') => :not_a_version
    else => :not_a_name
  }

  name = bare_name(input.eat_until_one_of(after_names)) else fail BadEntry { offset, problem }
  input.skip_while(spaces)
  skip_version(edit input)
  input.skip_while(spaces)
  name
}

fn skip_version(edit input: Scanner) {
  offset = input.offset()
  if not input.eat("(") { return }
  input.skip_while(spaces)
  has_relation = input.peek_byte() is some('<' | '=' | '>')
  _ = input.eat_until_one_of(parentheses)
  if not (has_relation and input.eat(")")) { fail BadEntry { offset, problem: :not_a_version } }
}

fn read_dependency(edit input: Scanner) -> Dependency {
  var names: List<Text> = [read_name(edit input)]
  while input.peek_byte() is some('|') {
    offset = input.offset()
    _ = input.eat("|")
    input.skip_while(spaces)
    if input.peek_byte() is none | some(',') { fail BadEntry { offset, problem: :not_a_choice } }
    names.push(read_name(edit input))
  }

  Dependency { names }
}

// Reads entries such as `libc6 (>= 2.3), mawk | gawk`. # starts a comment.
pub fn parse_dependencies(lines: [Str], first_line_number: Int) -> List<Dependency> {
  text = lines.map(line => line.cut('#').0).join("\n")
  var input = scan.new(text), dependencies = List<Dependency>()
  loop {
    input.skip_while(between_entries)
    if input.is_at_end() { return dependencies }
    dependency = read_dependency(edit input) catch bad {
      line_number = first_line_number + text[..bad.offset].count("\n")
      fail BadLine { line_number, problem: bad.problem }
    }

    dependencies.push(dependency)
  }
}

pub fn parse_declared(contents: [u8]) -> List<Dependency> {
  parse_dependencies(system.decode_file_name(contents).lines(), first_line_number: 1)
}

expect parse_declared("").is_empty()

expect names_in(parse_declared("libc6:amd64, g++\r\n\n# zlib1g\nsed g++ # again")).keys()
  == ["libc6", "g++", "sed"]
