// Reads dpkg's status file, which says what each installed package depends on and provides.
import system
import ./packages { BadLine, Dependency }

// What all of a package's installed stanzas say.
pub data Package {
  is_essential: Bool = false,
  depends: List<Dependency> = [],  // Pre-Depends too.
  provides: List<Text> = [],
}

pub type Database = Map<Text, Package>

// The value has what follows the colon, and then each line that continues it.
data Field { name: Text, line_number: Int, value: List<Str> }

fn Field.words(self) -> List<Str> { @value.flat_map(line => line.words().list()) }

fn Field.dependencies(self) -> List<Dependency> {
  packages.parse_dependencies(@value, @line_number)
}

const indents = ascii_set(" \t")

fn parse_fields(lines: [Str], first_line_number: Int) -> List<Field> {
  var fields = List<Field>()
  for index, line in lines {
    line_number = first_line_number + index
    if line.find_in(indents) == 0 and not fields.is_empty() {
      fields[fields.size - 1].value.push(line)
    } else if line.cut(':') is (name, some(value)) and is_field_name(name) {
      fields.push(Field { name: name.lower_ascii(), line_number, value: [value] })
    } else {
      fail BadLine { line_number, problem: :not_a_field }
    }
  }

  fields
}

fn is_field_name(name: Str) -> Bool { not name.is_empty() and name.find_in(indents) is none }

fn package_name(field: Field) -> Text? {
  [word] = field.words() else return none
  packages.bare_name(word)
}

fn add_stanza(edit installed: Database, lines: [Str], first_line_number: Int) {
  var name: Text? = none, stanza = Package {}, is_installed = true
  for field in parse_fields(lines, first_line_number) {
    line_number = field.line_number
    match field.name {
      "package" => {
        // If two stanzas ran together, one package would get the other's dependencies.
        if name is not none { fail BadLine { line_number, problem: :second_package } }
        name = package_name(field)
        if name is none { fail BadLine { line_number, problem: :not_a_name } }
      }
      "status" => if field.words().last() != "installed" { is_installed = false }
      "essential" => if field.words() is ["yes"] { stanza.is_essential = true }
      "depends" | "pre-depends" => stanza.depends.append(field.dependencies())
      "provides" => stanza.provides.append(packages.names_in(field.dependencies()).into_list())
      else => {}
    }
  }

  found = name else fail BadLine { line_number: first_line_number, problem: :no_package }
  if not is_installed { return }
  edit package = installed.get_or_insert(found, Package {})
  if stanza.is_essential { package.is_essential = true }
  package.depends.append(stanza.depends)
  package.provides.append(stanza.provides)
}

pub fn parse(contents: [u8]) -> Database {
  var installed = Database(), line_number = 1
  for stanza in system.decode_file_name(contents).lines().split_where(line => line.is_blank()) {
    if not stanza.is_empty() { add_stanza(edit installed, stanza, line_number) }
    line_number += stanza.size + 1
  }

  installed
}
