// Reads the table of which packages own which files.
import system
import ./packages { BadLine }

pub data Row { packages: List<Text>, path: Text }

// Reads lines such as `sed /bin/sed`, or `libc6:amd64, libc-bin: /etc` as dpkg prints them.
pub fn parse(contents: [u8]) -> List<Row> {
  lines = system.decode_file_name(contents).lines()
  var rows = List<Row>()
  diversions = parse_diversions(lines)
  for index, line in lines {
    if line.is_blank() or line.starts_with("#") or is_diversion(line) { continue }
    row = parse_row(line) else fail BadLine { line_number: index + 1, problem: :not_a_row }

    // The others keep the first path too, since they'd have it if they were installed alone.
    if diversions.get(row.path) is some(moved) {
      rows.push(Row {
        packages: row.packages.filter(name => moved.diverter != name),
        path: moved.to,
      })
    }

    rows.push(row)
  }

  rows
}

// dpkg mixes these remarks with its rows.
fn is_diversion(line: Str) -> Bool {
  line.starts_with("diversion by ") or line.starts_with("local diversion ")
}

// Every package but the diverter has its file installed at another path.
data Diversion { diverter: Text?, to: Text }

// Reads each pair of lines such as `diversion by a from: /x` and `diversion by a to: /y`.
fn parse_diversions(lines: [Str]) -> Map<Text, Diversion> {
  var by_path = Map<Text, Diversion>()
  for index, line in lines {
    if not is_diversion(line) { continue }
    (remark, some(path)) = line.cut_text(" from: ") else continue
    to = lines.get(index + 1)?.strip_prefix("{remark} to: ") else continue
    by_path[path] = Diversion { diverter: parse_diverter(remark), to }
  }

  by_path
}

fn parse_diverter(remark: Str) -> Text? {
  packages.bare_name(try remark.strip_prefix("diversion by "))
}

fn parse_row(line: Str) -> Row? {
  (before, rest) = line.cut('/')
  if not (before.ends_with(" ") or before.ends_with("\t")) or line.has(0) { return none }
  names = try packages.parse_names(before)
  if names.is_empty() { return none }
  Row { packages: names, path: "/{try rest}" }
}
