// The simulated machine has no processes to sample, so the scripts in test/ run real commands.
import server/scenarios { CommandResult, run_command }

fn with_tool(scene: fn()) {
  inputs: List<(Str, [u8])> = [
    ("owners", "zlib /here/libz\n"),
    ("foreign", "zlib /elsewhere/libz\n"),
    ("declared", "zlib\n"),
    ("unclosed", "sed\nzlib (>= 1\n"),
    ("status", "Package: sed\n\nPackage: zlib\nStatus: deinstall ok config-files\n"),
    ("libz", ""),
    ("tool", ""),
  ]

  scenarios.run(main, autostart: false, files: inputs, scene)
}

fn is_refused(arguments: Str, message: Str) -> Bool {
  ran = run_command(arguments)
  ran.exit_code == 2 and ran.stdout.is_empty() and ran.stderr.contains(message)
}

test "a mistake in the inputs is refused before any command runs" with scenarios {
  with_tool(() => {
    inputs = "--owners owners --declared declared"
    expect is_refused("{inputs} --software tool", "give at least one command")
    expect is_refused("{inputs} make", "name the software")
    expect is_refused("{inputs} --software typo make", "no such file or folder")
    expect is_refused("{inputs} --package typo make", "the owner table has no package typo")
    expect is_refused(
      "--owners declared --declared declared --software tool make",
      "line 1: expected",
    )
    expect is_refused(
      "--owners owners --declared unclosed --software tool make",
      "line 2: expected",
    )
    expect is_refused("--owners foreign --declared declared --software tool make", "is installed")
    expect is_refused("{inputs} --software tool make", "doesn't list a process's children")
  })
}

test "the number of retries is a whole number from 0 to 100" with scenarios {
  with_tool(() => {
    inputs = "--owners owners --declared declared --software tool"
    for word in ["-1", "101", "1.5", "many", "''", "1e1", "99999999999999999999"] {
      expect is_refused("{inputs} --retries {word} make", "--retries")
    }

    // These get as far as the simulated machine allows.
    for word in ["0", "100"] {
      expect is_refused("{inputs} --retries {word} make", "a process's children")
    }

    expect run_command("--help").stdout.contains("--retries N")
  })
}

test "the declared list may be left out only for packages that the database has" with scenarios {
  with_tool(() => {
    inputs = "--owners owners --database status"
    expect is_refused("--owners owners --package zlib make", "give --declared")
    expect is_refused("{inputs} --software tool make", "give --declared")
    expect is_refused("{inputs} --package sed --package zlib make", "no installed package zlib")

    // This gets as far as the simulated machine allows.
    expect is_refused("{inputs} --declared declared --package zlib make", "a process's children")
  })
}
