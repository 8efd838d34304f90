// Finds the redirections that are written in the harness's shell lines. A shell may make one
// between a fork and an exec, where no sample sees it. One that's missed here is only left in
// doubt.
import io
import shlex
import system
import ./files { FileId }
import ./samples { Sample }

// A command that names this program puts this file on one of its streams.
pub data Redirection { program: Text, file: FileId }

const separators: List<Text> = [";", "&", "|", "(", ")", "`"]
const arrows: List<Text> = ["<", ">"]

// An operator in quotes keeps the spaces that are added here, so it isn't taken for one.
fn split_line(line: Str) -> List<Text>? {
  var spaced = line.replace(">&", " ")
  for operator in separators + arrows { spaced = spaced.replace(operator, " {operator} ") }
  shlex.split(spaced, skip_comments: true)
}

// A command's redirected paths, and its other words. Any of those may be the program, since it can
// follow one such as `env` or `timeout`.
data Words { names: List<Text>, paths: List<Text> }

fn parse(text: Str) -> List<Words> {
  var found = List<Words>()
  for line in text.replace("\\\n", " ").lines() {
    if not arrows.any(arrow => line.contains(arrow)) { continue }
    words = split_line(line) else continue
    for command in words.split_where(word => separators.has(word)) {
      var names = List<Text>(), paths = List<Text>()
      for at, word in command {
        if arrows.has(word) { continue }
        if at > 0 and arrows.has(command[at - 1]) {
          paths.push(word)
        } else {
          names.push(files.file_name(word))
        }
      }

      found.push(Words { names, paths })
    }
  }

  found
}

fn look_up(folder: Text?, path: Str) -> FileId? {
  whole = try files.path_from(folder, path)

  // The word may not be a path at all, so no error in looking it up should stop the audit.
  files.identify(whole) catch _ { none }
}

// Relative paths start from `folder`. Variables aren't expanded.
pub fn written_in(text: Str, folder: Text?) -> List<Redirection> {
  var found = Set<Redirection>(), ids = Map<Text, FileId?>()
  for words in parse(text) {
    // Only real files are paired with names, since a line of HTML seems to redirect thousands.
    for path in Set.of(words.paths) {
      file = ids.get_or_insert_by(path, () => look_up(folder, path)) else continue
      found.extend(words.names.map(program => Redirection { program, file }))
    }
  }

  found.keys()
}

// No samples are taken while a script is read, so a longer one is passed over.
const max_script_bytes = 100_000

// Reads a shell's script, or else the line that's among its arguments.
pub fn written_for(shell: Sample) -> List<Redirection> {
  script = shell.scripts.first() else return written_in(shell.arguments.join("\n"), shell.folder)
  contents = io.read(files.anywhere(script.file.path), max_bytes: max_script_bytes) catch io.Error {
    reason: :missing | :denied | :too_large | :changed,
    ..,
  } {
    return []
  }

  written_in(system.decode_file_name(contents), shell.folder)
}
