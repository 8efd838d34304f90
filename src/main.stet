// Reads the maintainer's inputs, watches her commands, and prints the report.
import cli
import error
import io
import sockets
import system
import tasks
import ./database { Database }
import ./files
import ./findings { Evidence }
import ./launch { Launcher }
import ./needs { Needs }
import ./owner_rows { Row }
import ./owner_table { Table }
import ./owners { Owners }
import ./packages { BadLine, Dependency }
import ./report
import ./scope { Scope }
import ./sightings { Sighting }
import ./tries { Outcome, Try }
import ./watch { Timing }

type Retries = Int where 0 <= it <= 100

// Runs each COMMAND, and compares the packages that the software uses with those it declares.
data Options {
  owners: cli.File,            // the table of file owners, with a package and a path on each line
  declared: cli.File?,         // the declared packages, as in a Depends field
  database: cli.File?,         // dpkg's status file, which says what comes with each package
  package: List<Text>,         // this package's files in the table are the software
  software: List<cli.File>,    // this file or folder is the software
  harness: List<cli.File>,     // this file or folder is the harness, even inside the software
  interval: Duration = 100us,  // the pause between samples
  timeout: Duration?,          // stop a command that takes longer than this
  retries: Retries = 0,        // run a command that fails again, up to N more times
  all: Bool,                   // list every witness, and not just the first
  commands: List<Text>,
}
  where not commands.is_empty(), "give at least one command",
    not (package.is_empty() and software.is_empty()),
    "name the software by --software or --package",
    declared is not none or (database is not none and not package.is_empty()),
    "give --declared, or else both --database and --package"

Options is cli.Cli {
  package as "--package NAME"
  software as "--software PATH"
  harness as "--harness PATH"
  retries as "--retries N"
  commands as "COMMAND"
}

fn read_input<T: Owned>(path: Path, parse: fn([u8]) -> T fails BadLine) -> T {
  contents = io.read(path)
  parse(contents) catch bad {
    fail error.other("{path}, line {bad.line_number}: {system.unquoted_line(bad.problem.message)}")
  }
}

fn named_packages(options: Options) -> List<Text> {
  options.package.map(word => {
    packages.bare_name(word) else fail error.other("{word} isn't a package's name")
  })
}

fn read_declared(options: Options, installed: Database) -> List<Dependency> {
  if options.declared is some(file) { return read_input(file.path(), packages.parse_declared) }
  named_packages(options).flat_map(name => {
    package =
      installed.get(name) else fail error.other("the database has no installed package {name}")
    package.depends
  })
}

fn build_scope(options: Options, rows: [Row]) -> Scope {
  var named = Scope.new()
  for name in named_packages(options) {
    if not rows.any(row => row.packages.has(name)) {
      fail error.other("the owner table has no package {name}")
    }

    named.add_package(name, rows)
  }

  for file in options.software { named.add_path(:software, file.path()) }
  for file in options.harness { named.add_path(:harness, file.path()) }

  // Every command is handed our standard error, which may be a file.
  if files.resolve("/proc/self/fd/2") is some(log) { named.add_file(:harness, log.path) }
  named
}

// A file that's only out of reach may still be there.
fn is_gone(path: Str) -> Bool {
  id = files.identify(path) catch io.Error { reason: :denied, .. } { return false }
  id is none
}

spec fn keeps_packaged(evidence: [Evidence], seen: [Sighting], owners: Owners) -> Bool {
  every sighting in seen {
    owners.of(sighting).is_empty() or any kept in evidence { kept.sighting == sighting }
  }
}

// Gives each sighting its owners. A file in no package that's gone by the end of its command was
// only temporary, and is left out.
fn lasting_evidence(owners: Owners, seen: [Sighting]) -> List<Evidence> {
  claim if succeeds { keeps_packaged(result, seen, owners) }
  claim if succeeds {
    every kept in result {
      seen.has(kept.sighting) and kept.owners == owners.of(kept.sighting)
    }
  }

  // Nothing is left out without a look at the disk.
  claim if succeeds {
    every sighting in seen {
      (any kept in result { kept.sighting == sighting })
        or is_gone(path: sighting.file.path) returned true
    }
  }

  var evidence = List<Evidence>()
  for sighting in seen {
    found = Evidence { owners: owners.of(sighting), sighting }
    is_temporary = found.owners.is_empty() and is_gone(sighting.file.path)
    if not is_temporary { evidence.push(found) }
  }

  evidence
}

// These are just the tries that were made.
spec fn were_watched(tries: [Try]) -> Bool {
  tries.size == watch.run.calls.size
    and (every kept in tries {
      any watch.run returned made { identical(kept, made) }
    })
    and after watch.run returned made {
      any kept in tries { identical(kept, made) }
    }
}

// Runs a command until it succeeds, or has had all of its retries.
fn watch_tries(
  launcher: Launcher,
  command: Str,
  edit named: Scope,
  edit listed: Table,
  options: Options,
) -> List<Try> {
  // It's never run too often, or again after it has succeeded, and it isn't given up on early.
  claim watch.run.calls.size <= options.retries + 1
  claim before watch.run(_, line, _, _, timing) {
    line == command
      and timing.timeout == options.timeout
      and every watch.run returned earlier { earlier.ending is not :exited(0) }
  }

  claim if succeeds {
    last watch.run returned latest
      and (latest.ending is :exited(0) or watch.run.calls.size == options.retries + 1)
  }

  // What's returned is just what the tries showed, and ends with the last.
  claim if succeeds { were_watched(result) }
  claim if succeeds {
    last watch.run returned latest and result.last() is some(kept) and identical(kept, latest)
  }

  timing = Timing { interval: options.interval, timeout: options.timeout }
  var tries = List<Try>()
  loop {
    invariant were_watched(tries) and tries.size <= options.retries

    latest = watch.run(launcher, command, edit named, edit listed, timing)
    has_succeeded = latest.ending is :exited(0)
    tries.push(latest)
    if has_succeeded or tries.size > options.retries { return tries }
  }
}

// This waits for the last try, which may clean up after an earlier one.
fn evidence_of(tries: [Try]) -> List<Evidence> {
  claim if succeeds {
    every one in tries { keeps_packaged(result, one.seen, one.owners) }
  }

  claim if succeeds {
    every kept in result {
      any one in tries {
        one.seen.has(kept.sighting) and kept.owners == one.owners.of(kept.sighting)
      }
    }
  }

  var evidence = List<Evidence>()
  for one in tries { evidence.append(lasting_evidence(one.owners, one.seen)) }
  evidence
}

data Observations { outcomes: List<Outcome>, evidence: List<Evidence> }

fn watch_commands(options: Options, edit named: Scope, edit listed: Table) -> Observations {
  // Each command gets one series of tries, in its turn, and nothing is run outside those.
  claim never uses watch.run except [watch_tries]
  claim before watch_tries(_, command, _, _, given) {
    options.commands.get(watch_tries.calls.size) == command and identical(given, options)
  }

  // No command's outcome is left out, and nor is any packaged file that one of its tries showed.
  claim if succeeds { result.outcomes.size == options.commands.size }
  claim if succeeds {
    every watch_tries returned tries {
      any outcome in result.outcomes { outcome.sums_up(tries) }
    }
  }

  claim if succeeds {
    after watch.run returned shown { keeps_packaged(result.evidence, shown.seen, shown.owners) }
  }

  // No sighting is made up, and each has the owners that its own try found.
  claim if succeeds {
    every kept in result.evidence {
      any watch.run returned shown {
        shown.seen.has(kept.sighting) and kept.owners == shown.owners.of(kept.sighting)
      }
    }
  }

  launcher = Launcher.new()
  var outcomes = List<Outcome>(), evidence = List<Evidence>()
  for command in options.commands {
    tries = watch_tries(launcher, command, edit named, edit listed, options)
    outcomes.push(Outcome.of(tries))
    evidence.append(evidence_of(tries))
  }

  Observations { outcomes, evidence }
}

fn audit(options: Options) -> u8 {
  // What's compared is just what the commands showed.
  claim before findings.compare(_, evidence) {
    last watch_commands returned observed and observed.evidence == evidence
  }

  // The exit code is the verdict on that comparison, and on all of the runs.
  claim before report.verdict(judged, outcomes) {
    (last findings.compare returned compared and compared == judged)
      and (last watch_commands returned observed and observed.outcomes == outcomes)
  }

  // The report is made from those too.
  claim before report.render(shown, outcomes, _) {
    (last findings.compare returned compared and compared == shown)
      and (last watch_commands returned observed and observed.outcomes == outcomes)
  }

  claim if succeeds {
    last report.verdict returned given and result == given.exit_code
  }

  installed = if options.database is some(file) {
    read_input(file.path(), database.parse)
  } else {
    Database()
  }

  needs = Needs {
    declared: read_declared(options, installed),
    installed,
    software: named_packages(options),
  }

  rows = read_input(options.owners.path(), owner_rows.parse)
  var named = build_scope(options, rows)
  var listed = Table.locate(rows)
  if not listed.has_installed_file() {
    fail error.other("none of the owner table's files is installed")
  }

  if files.identify("/proc/thread-self/children") is none {
    fail error.other("this system's /proc doesn't list a process's children")
  }

  observed = watch_commands(options, edit named, edit listed)
  found = findings.compare(needs, observed.evidence)
  io.write_stdout(report.render(found, observed.outcomes, options.all))
  report.verdict(found, observed.outcomes).exit_code
}

fn main() -> u8 {
  options = cli.read<Options>("depwitness") catch e { return cli.report(e) }
  (exit_code, received) = sockets.until_signal([:int, :term, :hup, :quit], 10s, () => {
    audit(options) catch e {
      if tasks.is_canceled() { 2 } else { io.report(2, "depwitness: {e}") }
    }
  })

  if received is some(signal) { Signals.exit_with_signal(signal) }
  exit_code
}
