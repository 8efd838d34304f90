// Finds the redirections that are written in the harness's shell lines. A shell may make one
// between a fork and an exec, where no sample sees it. One that's missed here is only left in
// doubt.
import io
import shlex
import system
import ./files { FileId }
import ./procfs { Sample }
import ./scripts

// A command that names this program puts this file on one of its streams.
pub data Redirection { program: Text, file: FileId }

const separators: List<Text> = [";", "&", "|", "(", ")", "`"]
const arrows: List<Text> = ["<", ">"]

// An operator in quotes keeps the spaces that are added here, so it isn't taken for one.
fn split_line(line: Str) -> List<Text>? {
  var spaced = line.replace(">&", " ")
  for operator in separators + arrows { spaced = spaced.replace(operator, " {operator} ") }
  shlex.split(spaced, skip_comments: true)
}

// Pairs each redirected path with each other word of its command. Any of those may be the program,
// since it can follow one such as `env` or `timeout`.
fn parse(text: Str) -> Set<(Text, Text)> {
  var found = Set<(Text, Text)>()
  for line in text.replace("\\\n", " ").lines() {
    if not arrows.any(arrow => line.contains(arrow)) { continue }
    words = split_line(line) else continue
    for command in words.split_where(word => separators.has(word)) {
      var names = List<Text>(), paths = List<Text>()
      for at, word in command {
        if arrows.has(word) { continue }
        if at > 0 and arrows.has(command[at - 1]) {
          paths.push(word)
        } else {
          names.push(scripts.file_name(word))
        }
      }

      for path in paths { found.extend(names.map(name => (name, path))) }
    }
  }

  found
}

// Relative paths start from `folder`. Variables aren't expanded.
pub fn written_in(text: Str, folder: Text?) -> List<Redirection> {
  var found = List<Redirection>(), ids = Map<Text, FileId?>()
  for (program, path) in parse(text) {
    whole = files.path_from(folder, path) else continue

    // The word may not be a path at all, so no error in looking it up should stop the audit.
    if not ids.has(path) {
      ids[path] = files.identify(whole) catch _ { none }
    }

    if ids[path] is some(file) { found.push(Redirection { program, file }) }
  }

  found
}

// No samples are taken while a script is read, so a longer one is passed over.
const max_script_bytes = 100_000

// Reads a shell's script, or else the line that's among its arguments.
pub fn written_for(shell: Sample) -> List<Redirection> {
  script = shell.script else return written_in(shell.arguments.join("\n"), shell.folder)
  contents = io.read(files.anywhere(script.path), max_bytes: max_script_bytes) catch io.Error {
    reason: :missing | :denied | :too_large | :changed,
    ..,
  } {
    return []
  }

  written_in(system.decode_file_name(contents), shell.folder)
}
