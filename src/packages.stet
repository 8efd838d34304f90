// Reads the names of packages.
import system

pub data BadLine { line_number: Int, problem: Problem }

pub table Problem | message: Str {
  not_a_name      | "expected bare package names, with no versions or alternatives"
  not_a_row       | "expected a package's name and then an absolute path"
}

const architectures: List<Text> = [
  "any", "all", "native", "alpha", "amd64", "arm64", "armel", "armhf", "hppa", "i386", "ia64",
  "loong64", "m68k", "mips", "mips64el", "mipsel", "powerpc", "ppc64", "ppc64el", "riscv64",
  "s390x", "sh4", "sparc64", "x32",
]

// Returns the name without the architecture or the colon that dpkg puts after it.
pub fn bare_name(word: Str) -> Text? {
  // Nothing else is dropped, so words that differ in anything else are never one package.
  claim if result is some(name) {
    word == name
      or word == name + ":"
      or (not name.has(':') and any architecture in architectures {
        word == name + ":" + architecture or word == name + ":" + architecture + ":"
      })
  }

  name = word.strip_suffix(":") else word
  (stem, rest) = name.cut(':')
  if stem.is_empty() or name.find_in(not_in_names) is not none { return none }
  if rest is some(suffix) and architectures.has(suffix) { stem } else { name }
}

const not_in_names = ascii_set("()|<>=/, \t")
const separators = ascii_set(", \t")

// Reads names that have commas or spaces between them. Returns none if a word isn't a name.
pub fn parse_names(text: Str) -> List<Text>? {
  var names = List<Text>()
  for word in text.split_in(separators) {
    if not word.is_empty() { names.push(try bare_name(word)) }
  }

  names
}

// Reads the list of declared packages, in which # starts a comment.
pub fn parse_declared(contents: [u8]) -> Set<Text> {
  var declared = Set<Text>()
  for index, line in system.decode_file_name(contents).lines() {
    names = parse_names(line.cut('#').0)
      else fail BadLine { line_number: index + 1, problem: :not_a_name }
    declared.extend(names)
  }

  declared
}

expect parse_declared("").is_empty()

expect parse_declared("libc6:amd64, g++\r\n\n# zlib1g\nsed g++ # again").keys()
  == ["libc6", "g++", "sed"]

expect parse_declared("sed\nlibc6 (>= 2.3)") fails BadLine { line_number: 2, problem: :not_a_name }
expect parse_declared("mawk | gawk") fails BadLine { line_number: 1, problem: :not_a_name }
