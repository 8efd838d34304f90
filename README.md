# depwitness

Finds the dependencies that work only because they happen to be installed. It runs your package's
tests, samples the programs, libraries and data files that your software uses, and compares their
owners with the packages that you declared. It's for Linux.

Build it with `stet build`, which writes tmp/main, and install that as `depwitness`. On Debian:

    dpkg -S '*' > owners.txt
    echo 'libc6, libsqlite3-0, curl' > declared.txt
    depwitness --owners owners.txt --declared declared.txt --package sqlite3 \
      '(echo "select 1;"; sleep 1) | sqlite3'

Part of the report:

    Undeclared:
      libreadline8
        file:    /usr/lib/x86_64-linux-gnu/libreadline.so.8.2 (loaded)
        process: 3467 sqlite3
        command: (echo "select 1;"; sleep 1) | sqlite3

    Declared, but not observed:
      curl
      (These may still be needed: samples miss brief uses, and tests don't reach everything.)

    Seen only in the harness:
      coreutils
      dash
      (A launcher that hands over at once may be missed. A command of its own settles that.)

## Inputs
| | |
|-|-|
| `COMMAND...` | Shell lines, which are run in turn with no input. Their output goes to standard error. |
| `--owners FILE` | A line for each file, as in `sed /bin/sed`. What `dpkg -S` prints will do. |
| `--declared FILE` | Package names, with commas, spaces or line breaks between them. `#` starts a comment. |
| `--package NAME` | That package's files in the table are the software. |
| `--software PATH` | That file or folder is the software, as in `--software build`. |
| `--harness PATH` | That file or folder is the harness, as in `--harness build/tests`. |
| `--interval TIME` | The pause between samples. The default, 0.1ms, keeps about half a core busy. |
| `--timeout TIME` | Stops a command that takes longer. |
| `--all` | Lists every witness, and not just the first for each package. |

| Exit code | |
|-|-|
| 0 | No package is undeclared or unsure, and every command succeeded and could be watched. |
| 1 | A package is undeclared. |
| 2 | The audit couldn't run. |
| 3 | Inconclusive. None is undeclared, but one is unsure, or a command failed, never showed the software or hid its files. |

## The software and the harness
A process is the software once a sample sees it running one of the software's programs or scripts,
and so is all that it starts from then on. Everything else is the harness, and so is whatever
`--harness` names, even if the software runs or reads it. Use that for stand-ins, fixtures and
coverage tools.

What the harness redirects to the software's standard streams is the harness's, also in the processes
that inherit them. A redirection that the software makes before it's first seen, as by `exec < file`
on a script's first line, may be taken for the harness's, unless it has a command of its own.

Samples can't always tell the two apart. An unsure use doesn't count against your package, but it's
no pass either, unless the file is the software's own, or has a declared owner or none at all.

| What's unsure | To settle it |
|-|-|
| A file or a child that the software has when it's first seen, since the harness may have left it | Give the software a command of its own with no shell syntax, as in `'build/tool input.txt'`. Then no harness comes between. |
| A process whose parent ended before it was seen | If it's the harness's, name its program with `--harness`. Otherwise declare the package. |
| What the software loads or opens while the harness has set `LD_PRELOAD` or `LD_AUDIT` | Run the software without them. |
| What a test program uses after it loads the software as a library | Name the test program with `--software`, so that all of that counts. Do the same for one that imports the software as a module. |

Each declared package is in one of three sections. It's "Declared and observed" if the software surely
used it, "Declared, and perhaps used" if there's just an unsure use, and otherwise "Declared, but not
observed".

A use that starts and ends between two samples is missed, as a file that's read and closed at once
usually is. So an unobserved package may well be needed.

## Scripts that hand over at once
A script such as `exec usr/helper` is usually gone before a sample sees it. Its process then stays on
the side that it had, so the answer may be wrong, and may change from run to run.
- **A launcher** that the harness runs is missed, so its helper is listed as seen only in the harness,
  and the audit may pass. Add a command that's just the launcher's path and arguments, as in
  `'build/launcher input.txt'`, which is the software from its start. It must have no shell syntax,
  and nothing in front, such as `sh`, `env` or a variable.
- **A stand-in** that the software runs is missed, so its helper counts against your package. Name
  the helper too, as in `--harness usr/helper`, and any program that it hands over to in turn. The
  software's own use of those programs then doesn't count either.

## What's proved and what's tested
Proved, of the comparison between the sightings and the declared packages:
- Every undeclared package has a witness: a sighting of the software using one of its files, with the
  process and the command. No sighting that's the harness's, or unsure, is ever such a witness.
- If the software was seen using a file that isn't its own and that no declared package owns, all its
  owners are reported as undeclared. If that use is unsure, they're at least reported as unsure.
- Each declared package is in exactly one of the three lists. It's not observed just if every sighting
  of it, if any, is the harness's. One that's perhaps used has an unsure witness.
- The exit code is never 0 while a package is undeclared or unsure, and unsure uses never make it 1.
- The verdict is clean just if no package is undeclared or unsure, and every command succeeded, showed
  the software and hid nothing of it.

The rest is only tested:
- Whose a sighting is. Two of its steps are proved, but the whole is tested against a model of fork,
  exec, redirection and exit with samples at any moments, and on real processes.
- That symbolic and hard links lead to the same owner.
- Reading /proc, the report's words, and stopping what a command leaves running. A process that hides
  its files, as a setuid program does, is tested only on a simulated /proc.
