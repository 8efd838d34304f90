import ./owner_rows

const listed_architectures = """
  any all native alpha amd64 arm64 armel armhf hppa i386 ia64 loong64 m68k mips mips64el mipsel
  powerpc ppc64 ppc64el riscv64 s390x sh4 sparc64 x32
  """

// Returns the names that the declared list and the owner table make of a word.
fn readings(word: Str) -> List<Text> {
  names_in(parse_declared(word)).keys() + owner_rows.parse("{word} /file")[0].packages
}

test "each listed architecture is dropped, and so is dpkg's colon" {
  for architecture in listed_architectures.words() {
    for ending in ["", ":"] { expect readings("z:{architecture}{ending}") == ["z", "z"] }
  }
}

table Part     | spelling: Str | is_listed: Bool {
  empty        | ""            | false
  word         | "csv"         | false
  architecture | "amd64"       | true
  wildcard     | "any"         | true
  longer       | "amd64x"      | false
  shorter      | "arm"         | false
  capitalized  | "All"         | false
}

test "any other colon is part of the name" (parts: List<Part>) {
  word = "z" + parts.map(part => ":{part.spelling}").join("")
  name: Text = if parts is [only] and only.is_listed { "z" } else { word }
  expect readings("{word}:") == [name, name]
  if parts.last() != :empty { expect readings(word) == [name, name] }
}

test "a name can't start with a colon, or hide a version behind one" {
  expect bare_name(each(":", "::", ":z", "::z", ":amd64", ":amd64:", "z:amd64=1", "z:any|y"))
    is none
}

fn entries(list: Str) -> List<Text> { parse_declared(list).map(entry => entry.names.join("|")) }

test "a dependency field is read as it's written" {
  expect entries("web (>= 2.0-1),\nmawk |\ngawk(<< 1:6)\n") == ["web", "mawk|gawk"]
  expect entries("a b:any (= 1)|c | d e") == ["a", "b|c|d", "e"]
  expect entries("a # (one\n(\n>= 1,\n< 2) # |\n\n| b") == ["a|b"]
}

test "a bad entry is refused at its own line" {
  (list, problem) = each(
    ("web (>= 2", Problem.not_a_version),
    ("web (>= 2,\ntls (>= 3)", Problem.not_a_version),
    ("perl(Text::CSV)", Problem.not_a_version),
    ("web ()", Problem.not_a_version),
    ("web)", Problem.not_a_version),
    ("(>= 2)", Problem.not_a_version),
    ("web (>= 2) (<< 3)", Problem.not_a_version),
    ("mawk | (>= 2)", Problem.not_a_version),
    ("mawk |", Problem.not_a_choice),
    ("mawk |\n, gawk", Problem.not_a_choice),
    ("mawk, | gawk", Problem.not_a_choice),
    ("mawk || gawk", Problem.not_a_choice),
    ("| gawk", Problem.not_a_choice),
    ("web >= 2", Problem.not_a_name),
    ("mawk | :gawk", Problem.not_a_name),
  )

  expect parse_declared("sed (>=\n4),\n{list}\n\n") fails BadLine { line_number: 3, problem }
}

table Piece | spelling: Str {
  word      | "a"
  accented  | "é"
  colon     | ":"
  wildcard  | ":any"
  bracket   | "["
  comma     | ","
  space     | " "
  tab       | "\t"
  line_feed | "\n"
  carriage  | "\r"
  comment   | "#"
  mark      | "\u{feff}"
}

test "a list of bare names is read as the owner table reads them" (pieces: List<Piece>) {
  list = pieces.map(piece => piece.spelling).join("")
  by_line = list.lines().map(line => parse_names(line.cut('#').0))
  if by_line.find_where(names => names is none) is some(index) {
    expect parse_declared(list) fails BadLine { line_number: index + 1, problem: :not_a_name }
  } else {
    expect entries(list) == by_line.flat_map(names => names else [])
  }
}
