// Reads the maintainer's inputs, watches her commands, and prints the report.
import cli
import error
import io
import sockets
import system
import tasks
import ./commands { Plan, Retries, watch_commands }
import ./database { Database }
import ./files
import ./findings
import ./needs { Needs }
import ./owner_rows { Row }
import ./owner_table { Table }
import ./packages { BadLine, Dependency }
import ./report
import ./scope { Scope }
import ./watch { Timing }

// Runs each COMMAND, and compares the packages that the software uses with those it declares.
data Options {
  owners: cli.File,            // the table of file owners, with a package and a path on each line
  declared: cli.File?,         // the declared packages, as in a Depends field
  database: cli.File?,         // dpkg's status file, which says what comes with each package
  package: List<Text>,         // this package's files in the table are the software
  software: List<cli.File>,    // this file or folder is the software
  harness: List<cli.File>,     // this file or folder is the harness, even inside the software
  interval: Duration = 100us,  // the pause between samples
  timeout: Duration?,          // stop a command that takes longer than this
  retries: Retries = 0,        // run a command that fails again, up to N more times
  all: Bool,                   // list every witness, and not just the first
  commands: List<Text>,
}
  where not commands.is_empty(), "give at least one command",
    not (package.is_empty() and software.is_empty()),
    "name the software by --software or --package",
    declared is not none or (database is not none and not package.is_empty()),
    "give --declared, or else both --database and --package"

Options is cli.Cli {
  package as "--package NAME"
  software as "--software PATH"
  harness as "--harness PATH"
  retries as "--retries N"
  commands as "COMMAND"
}

fn read_input<T: Owned>(path: Path, parse: fn([u8]) -> T fails BadLine) -> T {
  contents = io.read(path)
  parse(contents) catch bad {
    fail error.other("{path}, line {bad.line_number}: {system.unquoted_line(bad.problem.message)}")
  }
}

fn named_packages(options: Options) -> List<Text> {
  options.package.map(word => {
    packages.bare_name(word) else fail error.other("{word} isn't a package's name")
  })
}

fn read_declared(options: Options, installed: Database) -> List<Dependency> {
  if options.declared is some(file) { return read_input(file.path(), packages.parse_declared) }
  named_packages(options).flat_map(name => {
    package =
      installed.get(name) else fail error.other("the database has no installed package {name}")
    package.depends
  })
}

fn build_scope(options: Options, rows: [Row]) -> Scope {
  var named = Scope.new()
  for name in named_packages(options) {
    if not rows.any(row => row.packages.has(name)) {
      fail error.other("the owner table has no package {name}")
    }

    named.add_package(name, rows)
  }

  for file in options.software { named.add_path(:software, file.path()) }
  for file in options.harness { named.add_path(:harness, file.path()) }

  // Every command is handed our standard error, which may be a file.
  if files.resolve("/proc/self/fd/2") is some(log) { named.add_file(:harness, log.path) }
  named
}

fn audit(options: Options) -> u8 {
  // The commands are run as the options say.
  claim before watch_commands(given, _, _) {
    given.commands == options.commands
      and given.retries == options.retries
      and given.timing.timeout == options.timeout
  }

  // What's compared is just what the commands showed.
  claim before findings.compare(_, evidence) {
    last watch_commands returned observed and observed.evidence == evidence
  }

  // The exit code is the verdict on that comparison, and on all of the runs.
  claim before report.verdict(judged, outcomes) {
    (last findings.compare returned compared and compared == judged)
      and (last watch_commands returned observed and observed.outcomes == outcomes)
  }

  // The report is made from those too.
  claim before report.render(shown, outcomes, _) {
    (last findings.compare returned compared and compared == shown)
      and (last watch_commands returned observed and observed.outcomes == outcomes)
  }

  claim if succeeds {
    last report.verdict returned given and result == given.exit_code
  }

  installed = if options.database is some(file) {
    read_input(file.path(), database.parse)
  } else {
    Database()
  }

  needs = Needs {
    declared: read_declared(options, installed),
    installed,
    software: named_packages(options),
  }

  rows = read_input(options.owners.path(), owner_rows.parse)
  var named = build_scope(options, rows)
  var listed = Table.locate(rows)
  if not listed.has_installed_file() {
    fail error.other("none of the owner table's files is installed")
  }

  if files.identify("/proc/thread-self/children") is none {
    fail error.other("this system's /proc doesn't list a process's children")
  }

  timing = Timing { interval: options.interval, timeout: options.timeout }
  plan = Plan { commands: options.commands, retries: options.retries, timing }
  observed = watch_commands(plan, edit named, edit listed)
  found = findings.compare(needs, observed.evidence)
  io.write_stdout(report.render(found, observed.outcomes, options.all))
  report.verdict(found, observed.outcomes).exit_code
}

fn main() -> u8 {
  options = cli.read<Options>("depwitness") catch e { return cli.report(e) }
  (exit_code, received) = sockets.until_signal([:int, :term, :hup, :quit], 10s, () => {
    audit(options) catch e {
      if tasks.is_canceled() { 2 } else { io.report(2, "depwitness: {e}") }
    }
  })

  if received is some(signal) { Signals.exit_with_signal(signal) }
  exit_code
}
