// Reads the maintainer's inputs, watches her commands, and prints the report.
import cli
import error
import io
import sockets
import system
import tasks
import ./database { Database }
import ./files
import ./findings { Evidence }
import ./launch { Launcher }
import ./needs { Needs }
import ./owner_rows { Row }
import ./owner_table { Table }
import ./owners { Owners }
import ./packages { BadLine, Dependency }
import ./report { Run }
import ./scope { Scope }
import ./sightings { Sighting }
import ./watch { Timing, Try }

type Retries = Int where 0 <= it <= 100

// Runs each COMMAND, and compares the packages that the software uses with those it declares.
data Options {
  owners: cli.File,            // the table of file owners, with a package and a path on each line
  declared: cli.File?,         // the declared packages, as in a Depends field
  database: cli.File?,         // dpkg's status file, which says what comes with each package
  package: List<Text>,         // this package's files in the table are the software
  software: List<cli.File>,    // this file or folder is the software
  harness: List<cli.File>,     // this file or folder is the harness, even inside the software
  interval: Duration = 100us,  // the pause between samples
  timeout: Duration?,          // stop a command that takes longer than this
  retries: Retries = 0,        // run a command that fails again, up to N more times
  all: Bool,                   // list every witness, and not just the first
  commands: List<Text>,
}
  where not commands.is_empty(), "give at least one command",
    not (package.is_empty() and software.is_empty()),
    "name the software by --software or --package",
    declared is not none or (database is not none and not package.is_empty()),
    "give --declared, or else both --database and --package"

Options is cli.Cli {
  package as "--package NAME"
  software as "--software PATH"
  harness as "--harness PATH"
  retries as "--retries N"
  commands as "COMMAND"
}

fn read_input<T: Owned>(path: Path, parse: fn([u8]) -> T fails BadLine) -> T {
  contents = io.read(path)
  parse(contents) catch bad {
    fail error.other("{path}, line {bad.line_number}: {system.unquoted_line(bad.problem.message)}")
  }
}

fn named_packages(options: Options) -> List<Text> {
  options.package.map(word => {
    packages.bare_name(word) else fail error.other("{word} isn't a package's name")
  })
}

fn read_declared(options: Options, installed: Database) -> List<Dependency> {
  if options.declared is some(file) { return read_input(file.path(), packages.parse_declared) }
  named_packages(options).flat_map(name => {
    package =
      installed.get(name) else fail error.other("the database has no installed package {name}")
    package.depends
  })
}

fn build_scope(options: Options, rows: [Row]) -> Scope {
  var named = Scope.new()
  for name in named_packages(options) {
    if not rows.any(row => row.packages.has(name)) {
      fail error.other("the owner table has no package {name}")
    }

    named.add_package(name, rows)
  }

  for file in options.software { named.add_path(:software, file.path()) }
  for file in options.harness { named.add_path(:harness, file.path()) }

  // Every command is handed our standard error, which may be a file.
  if files.resolve("/proc/self/fd/2") is some(log) { named.add_file(:harness, log.path) }
  named
}

// A file that's only out of reach may still be there.
fn is_gone(path: Str) -> Bool {
  id = files.identify(path) catch io.Error { reason: :denied, .. } { return false }
  id is none
}

spec fn keeps_packaged(evidence: [Evidence], seen: [Sighting], owners: Owners) -> Bool {
  every sighting in seen {
    owners.of(sighting).is_empty() or any kept in evidence { kept.sighting == sighting }
  }
}

// Gives each sighting its owners. A file in no package that's gone by the end of its command was
// only temporary, and is left out.
fn lasting_evidence(owners: Owners, seen: [Sighting]) -> List<Evidence> {
  claim if succeeds { keeps_packaged(result, seen, owners) }
  claim if succeeds {
    every kept in result {
      seen.has(kept.sighting) and kept.owners == owners.of(kept.sighting)
    }
  }

  // Nothing is left out without a look at the disk.
  claim if succeeds {
    every sighting in seen {
      (any kept in result { kept.sighting == sighting })
        or is_gone(path: sighting.file.path) returned true
    }
  }

  var evidence = List<Evidence>()
  for sighting in seen {
    found = Evidence { owners: owners.of(sighting), sighting }
    is_temporary = found.owners.is_empty() and is_gone(sighting.file.path)
    if not is_temporary { evidence.push(found) }
  }

  evidence
}

spec fn was_watched(kept: Try) -> Bool {
  any watch.run returned (_, shown) { identical(kept, shown) }
}

spec fn keeps_every_try(tries: [Try]) -> Bool {
  after watch.run returned (_, shown) {
    any kept in tries { identical(kept, shown) }
  }
}

// Runs a command until it succeeds, or has had all of its retries.
fn watch_tries(
  launcher: Launcher,
  command: Str,
  edit named: Scope,
  edit listed: Table,
  options: Options,
) -> (Run, List<Try>) {
  // It's never run too often, or again after it has succeeded, and it isn't given up on early.
  claim watch.run.calls.size <= options.retries + 1
  claim before watch.run(_, line, _, _, timing) {
    line == command
      and timing.timeout == options.timeout
      and every watch.run returned earlier { earlier.0.ending is not :exited(0) }
  }

  claim if succeeds {
    result.0.tries == watch.run.calls.size
      and (result.0.ending is :exited(0) or result.0.tries == options.retries + 1)
  }

  // The last try decides whether it succeeded and showed the software.
  claim if succeeds {
    last watch.run returned (latest, _)
      and result.0.ending == latest.ending
      and result.0.saw_software == latest.saw_software
  }

  // A suspension or a hidden process counts in any try, and none is made up.
  claim if succeeds {
    every watch.run returned watched { result.0.keeps_blind_spots(watched.0) }
  }

  claim if succeeds and result.0.was_suspended {
    any watch.run returned (watched, _) { watched.was_suspended }
  }

  claim if succeeds {
    every program in result.0.hidden_programs {
      any watch.run returned (watched, _) { watched.hidden_programs.has(program) }
    }
  }

  // What's returned is just what the tries showed, with the table's owners.
  claim if succeeds { keeps_every_try(result.1) }
  claim if succeeds {
    every kept in result.1 { was_watched(kept) }
  }

  timing = Timing { interval: options.interval, timeout: options.timeout }
  var so_far: Run? = none, tries = List<Try>()
  loop {
    invariant watch.run.calls.size == tries.size <= options.retries
    invariant (so_far?.tries else 0) == tries.size
    invariant every kept in tries { was_watched(kept) }
    invariant keeps_every_try(tries)
    invariant every watch.run returned watched {
      so_far is some(earlier) and earlier.keeps_blind_spots(watched.0)
    }

    invariant if so_far is some(earlier) {
      every program in earlier.hidden_programs {
        any watch.run returned (watched, _) { watched.hidden_programs.has(program) }
      }
    }

    (latest, shown) = watch.run(launcher, command, edit named, edit listed, timing)
    tries.push(shown)
    run = if so_far is some(earlier) { earlier.followed_by(latest) } else { latest }
    if run.ending is :exited(0) or tries.size > options.retries { return (run, tries) }
    so_far = run
  }
}

// This waits for the last try, which may clean up after an earlier one.
fn evidence_of(tries: [Try]) -> List<Evidence> {
  claim if succeeds {
    every one in tries { keeps_packaged(result, one.seen, one.owners) }
  }

  claim if succeeds {
    every kept in result {
      any one in tries {
        one.seen.has(kept.sighting) and kept.owners == one.owners.of(kept.sighting)
      }
    }
  }

  var evidence = List<Evidence>()
  for one in tries { evidence.append(lasting_evidence(one.owners, one.seen)) }
  evidence
}

fn watch_commands(
  options: Options,
  edit named: Scope,
  edit listed: Table,
) -> (List<Run>, List<Evidence>) {
  // Each command gets one series of tries, in its turn, and nothing is run outside those.
  claim never uses watch.run except [watch_tries]
  claim before watch_tries(_, command, _, _, given) {
    options.commands.get(watch_tries.calls.size) == command and identical(given, options)
  }

  // No command's outcome is left out, and nor is any packaged file that one of its tries showed.
  claim if succeeds { result.0.size == options.commands.size }
  claim if succeeds {
    every watch_tries returned watched { result.0.has(watched.0) }
  }

  claim if succeeds {
    after watch.run returned (_, shown) { keeps_packaged(result.1, shown.seen, shown.owners) }
  }

  // No sighting is made up, and each has the owners that its own try found.
  claim if succeeds {
    every kept in result.1 {
      any watch.run returned (_, shown) {
        shown.seen.has(kept.sighting) and kept.owners == shown.owners.of(kept.sighting)
      }
    }
  }

  launcher = Launcher.new()
  var runs = List<Run>(), evidence = List<Evidence>()
  for command in options.commands {
    (run, tries) = watch_tries(launcher, command, edit named, edit listed, options)
    runs.push(run)
    evidence.append(evidence_of(tries))
  }

  (runs, evidence)
}

fn audit(options: Options) -> u8 {
  // What's compared is just what the commands showed.
  claim before findings.compare(_, evidence) {
    last watch_commands returned (_, seen) and seen == evidence
  }

  // The exit code is the verdict on that comparison, and on all of the runs.
  claim before report.verdict(judged, outcomes) {
    (last findings.compare returned compared and compared == judged)
      and (last watch_commands returned (watched, _) and watched == outcomes)
  }

  // The report is made from those too.
  claim before report.render(shown, outcomes, _) {
    (last findings.compare returned compared and compared == shown)
      and (last watch_commands returned (watched, _) and watched == outcomes)
  }

  claim if succeeds {
    last report.verdict returned given and result == given.exit_code
  }

  installed = if options.database is some(file) {
    read_input(file.path(), database.parse)
  } else {
    Database()
  }

  needs = Needs {
    declared: read_declared(options, installed),
    installed,
    software: named_packages(options),
  }

  rows = read_input(options.owners.path(), owner_rows.parse)
  var named = build_scope(options, rows)
  var listed = Table.locate(rows)
  if not listed.has_installed_file() {
    fail error.other("none of the owner table's files is installed")
  }

  if files.identify("/proc/thread-self/children") is none {
    fail error.other("this system's /proc doesn't list a process's children")
  }

  (runs, evidence) = watch_commands(options, edit named, edit listed)
  found = findings.compare(needs, evidence)
  io.write_stdout(report.render(found, runs, options.all))
  report.verdict(found, runs).exit_code
}

fn main() -> u8 {
  options = cli.read<Options>("depwitness") catch e { return cli.report(e) }
  (exit_code, received) = sockets.until_signal([:int, :term, :hup, :quit], 10s, () => {
    audit(options) catch e {
      if tasks.is_canceled() { 2 } else { io.report(2, "depwitness: {e}") }
    }
  })

  if received is some(signal) { Signals.exit_with_signal(signal) }
  exit_code
}
