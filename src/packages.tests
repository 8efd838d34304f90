import ./owners

const listed_architectures = """
  any all native alpha amd64 arm64 armel armhf hppa i386 ia64 loong64 m68k mips mips64el mipsel
  powerpc ppc64 ppc64el riscv64 s390x sh4 sparc64 x32
  """

// Returns the names that the declared list and the owner table make of a word.
fn readings(word: Str) -> List<Text> {
  parse_declared(word).keys() + owners.parse("{word} /file")[0].packages
}

test "each listed architecture is dropped, and so is dpkg's colon" {
  for architecture in listed_architectures.words() {
    for ending in ["", ":"] { expect readings("z:{architecture}{ending}") == ["z", "z"] }
  }
}

table Part     | spelling: Str | is_listed: Bool {
  empty        | ""            | false
  word         | "csv"         | false
  architecture | "amd64"       | true
  wildcard     | "any"         | true
  longer       | "amd64x"      | false
  shorter      | "arm"         | false
  capitalized  | "All"         | false
}

test "any other colon is part of the name" (parts: List<Part>) {
  word = "z" + parts.map(part => ":{part.spelling}").join("")
  name: Text = if parts is [only] and only.is_listed { "z" } else { word }
  expect readings("{word}:") == [name, name]
  if parts.last() != :empty { expect readings(word) == [name, name] }
}

test "a name can't start with a colon, or hide a version behind one" {
  expect bare_name(each(":", "::", ":z", "::z", ":amd64", ":amd64:", "z:amd64=1", "z:any|y"))
    is none
}
