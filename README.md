# depwitness

Finds the dependencies that work only because they happen to be installed. It runs your package's
tests, samples the programs, libraries and data files that your software uses, and compares their
owners with the packages that you declared. It's for Linux.

Build it with `stet build`, which writes tmp/main, and install that as `depwitness`. On Debian:

    dpkg -S '*' > owners.txt
    depwitness --owners owners.txt --database /var/lib/dpkg/status --package jq \
      '(echo 1; sleep 1) | jq .'

That checks jq against its own Depends field. Part of the report:

    Implied by a declared or essential package:
      libonig5
        via:     libjq1 > libonig5
        file:    /usr/lib/x86_64-linux-gnu/libonig.so.5.3.0 (loaded)
        process: 3467 jq .
        command: (echo 1; sleep 1) | jq .

    Declared and observed:
      libc6
      libjq1

    Seen only in the harness:
      coreutils
      dash
      (A launcher that hands over at once may be missed. A command of its own settles that. Software that is sourced or imported is missed. Naming the program that loads it with --software settles that.)

A package that's neither declared nor implied is listed under "Undeclared", with the same kind of witness.

## Inputs
| | |
|-|-|
| `COMMAND...` | Shell lines, which are run in turn with no input. Their output goes to standard error. |
| `--owners FILE` | A line for each file, as in `sed /bin/sed`. What `dpkg -S` prints will do. |
| `--declared FILE` | Package names, with commas, spaces or line breaks between them. `#` starts a comment. A Depends field's value will do, as in `libc6 (>= 2.34), mawk \| gawk`. Versions are ignored, and each side of a choice is declared. |
| `--database FILE` | dpkg's status file, which says what comes with each package. With `--package`, you may then leave out `--declared`, and the list is those packages' Depends and Pre-Depends. |
| `--package NAME` | That package's files in the table are the software. |
| `--software PATH` | That file or folder is the software, as in `--software build`. |
| `--harness PATH` | That file or folder is the harness, as in `--harness build/tests`. |
| `--interval TIME` | The pause between samples. The default, 0.1ms, keeps about half a core busy. |
| `--timeout TIME` | Stops a command that takes longer. Each try gets the whole time. |
| `--retries N` | Runs a command that fails again, up to N more times. N is from 0 to 100, and is 0 by default. |
| `--all` | Lists every witness, and not just the first for each package. |

A name may have colons, as `Text::CSV` and `org.demo:csv` do. Only the colon that dpkg puts after a name
is dropped, and an architecture that NOTES.md lists, so `libz1:amd64:` and `libz1:any` are both `libz1`.

| Exit code | |
|-|-|
| 0 | No package is undeclared or unsure, and every command succeeded and could be watched. |
| 1 | A package is undeclared. |
| 2 | The audit couldn't run. |
| 3 | Inconclusive. None is undeclared, but one is unsure, the audit was suspended (as by Ctrl-Z) while it watched a command, or a command failed, never showed the software or hid its files. |

## Flaky commands
A try fails if it exits with a code other than 0, is killed by a signal or runs out of time. With
`--retries`, the command is then run again, before the next one. Nothing else brings a retry. The last try
decides whether the command succeeded, and the report gives no earlier failure. It lists the command once:

    build/tool input.txt
      2,480 samples in 3 tries

Only the failure is forgiven. What the software used in a failed try still counts, and a suspension or
hidden files in any try make the audit inconclusive. The try that succeeds has to show the software itself.

## What comes with a declared package
With `--database`, a package that provides a declared name counts as declared, and a use of it is also a
use of that name. Any other package is implied if a chain leads to it. A chain starts at one of these:
- a package that's declared by its own name, outside a choice
- a side of a declared choice, or a provider, if the software surely used one of its files in any command
- an essential package.

Each link is a Depends or Pre-Depends entry that names just one installed package. Choices and provided
names aren't followed, since another machine may choose otherwise. No chain includes a package that
`--package` names, since its installed dependencies may be out of date.

A file with an implied owner makes no package undeclared or unsure. The report lists that owner with its
shortest chain. Among equals it prefers a declared start, and then byte order.

Samples can't tell whether your software or a dependency wanted an implied package. So read that section,
and declare any that your software uses itself, since the dependency may stop bringing it.

## The software and the harness
A process is the software once a sample sees it running one of the software's programs or scripts,
and so is all that it starts from then on. Everything else is the harness, and so is whatever
`--harness` names, even if the software runs or reads it. Use that for stand-ins, fixtures and
coverage tools.

A script that's started by its `#!` line is recognized whatever interpreter and options the line gives,
directly or through `env`. A program that only reads the script, as a linter does, stays the harness,
unless it has the very name and options with which that line ends.

What the harness redirects to the software's standard streams is the harness's, also in the processes
that inherit them, and even if the software opens that file too. But the software may redirect a stream
itself before it's first seen, as by `exec < file` on a script's first line. So the file is unsure
unless there's a sign that the harness did it: the process that started the software was seen with
that file open, or a shell line of the harness spells it out, as in `build/tool < /usr/share/words`.

Samples can't always tell the two apart. An unsure use doesn't count against your package, but it's
no pass either, unless the file is the software's own, or has a declared or implied owner, or none.

| What's unsure | To settle it |
|-|-|
| A file or a child that the software has when it's first seen, since the harness may have left it | Name it with `--harness` if it's the harness's. Otherwise give the software a command of its own with no shell syntax, as in `'build/tool input.txt'`. Then no harness comes between. |
| A process whose parent ended before it was seen | If it's the harness's, name its program with `--harness`. Otherwise declare the package. |
| What the software loads or opens while the harness has set `LD_PRELOAD` or `LD_AUDIT`, or has its interpreter load a module, as by `perl -M` or `node -r`, on its command line or in `PERL5OPT`, `RUBYOPT` or `NODE_OPTIONS` | Run the software without them. |
| What a test program uses after it loads the software as a library | Name the test program with `--software`, so that all of that counts. |

Any other way of loading a module is a limit: what the module uses then counts against your package.
That goes for Python's `sitecustomize`, `BASH_ENV`, `JAVA_TOOL_OPTIONS` and settings files, and for those
three variables if the interpreter is embedded or renamed. Run the software without the module, or name
its files with `--harness`.

A stand-in that hands over at once, as `exec usr/helper` does, is usually gone before a sample sees it.
If the software ran it, its helper then counts against your package. Name the helper too, as in
`--harness usr/helper`, and any program that it hands over to in turn.

Each declared package is in one of three sections. It's "Declared and observed" if the software surely
used it or a provider, "Declared, and perhaps used" if there's just an unsure use, and otherwise
"Declared, but not observed". An unobserved package may well be needed.

## How an audit can pass wrongly
These are the known ways to get exit code 0 while the software needs a package that you didn't declare.

| No sample shows the use | The way around it |
|-|-|
| Your commands never reach it. | Add one that does. |
| A try fails before it gets there, and the retry succeeds by skipping that test or by doing without the package. | Have each try start afresh, or leave out `--retries`. |
| It starts and ends between two samples, as a file that's read and closed at once usually does. A long `--interval` or a busy machine widens that gap, and so does a debugger or a freezer that holds up the audit with no SIGCONT. | None is sure. Use a short interval on a quiet machine, and repeat the use or make it last. |
| It's a package's script that your software runs, and it replaces its title before a sample sees it. Its files and children still count. | None. |
| The file's name is removed before a sample sees it, even if it's still open. | None. |
| A process that a command left running makes it more than a second after the command ends. | Have the command wait for that process. |
| An outside service does the work, or the file is in a container's own mounts. | Start the service in the command, or run the audit inside the container. |
| The software hides its files, as a setuid program does, and the harness starts it under a name that none of the software's files has, or it takes one before it's seen. | Give it a command of its own, which makes the audit inconclusive. |

| The use is taken for the harness's | The way around it |
|-|-|
| The harness sources or imports the software, or runs it as `python -m` and `java -jar` do. | Name the program that loads it with `--software`. |
| The harness runs a launcher that hands over before a sample sees it, as `exec usr/helper` often does. | Give it a command of its own. |
| The harness gives an interpreter the software's script on standard input, as /dev/fd/N, or with an option that src/interpreters.stet doesn't list. Or that interpreter isn't listed there. | Start the script by its `#!` line. |
| A script replaces its title before a sample sees it, as `$0 = "mydaemon"` on its first line may. Nothing then shows which script it is. | Give it a command of its own, or have it wait a moment first. |
| A script's `#!` line names a wrapper that at once hands over to another program or other options, so it's a launcher. | Give it a command of its own. |
| The script has a relative path, no shell is seen holding it open, and PWD is stale or the script changes folders before it's seen. | Start it by its absolute path. |
| The harness runs the software from a place that isn't named: a copy, a hard link, or the target of a symbolic link in a named folder. | Name that file with `--software` too. |
| The software becomes a stand-in, and leaves it a file or a child that no sample has seen yet. | Audit it without the stand-in too. |
| A subreaper in the harness adopts the software's orphan before it's seen. | Give the software a command of its own. |
| The software opens a file that the harness also redirected to it. Or it puts one on a stream before it's first seen, while there's a sign that the harness might have. | Give the software a command of its own, or pipe the file to it. |
| The software closes a descriptor that the harness left open, and opens that file at the same number before a sample has seen it closed. | Give the software a command of its own. |
| The software itself needs a file or a program that `--harness` names. | Audit it without that option too. |

| The use isn't put down to the missing package | The way around it |
|-|-|
| The table has no row for the file. Or the software uses a copy of it, or a hard link to one that a command installs, replaces or removes. | Read "Used, but in no package", which lists it unless it's gone by the end of its command. |
| A command moves the file, or points its row at another, between the start of the use and the next sample. Or it both makes and removes the way to the file in that time. | Have the command wait a moment first. |
| In a large table, a command makes a row's link only just before a brief use, and the file's name doesn't start with the link's. Or it makes a link during the use. Such rows are checked eight at each sample. | Make the link before the audit, even if it leads nowhere yet, or list the file itself. |
| The file is in a folder that `--software` names, if only by a hard link, so it's the software's own. | Name the software more narrowly. |
| All that the software needs of the package is a folder, a device, or a symbolic link to another package's file. | None. |
| The file has several owners, and another of them is declared or implied. | Leave just the one that's needed in the table. |
| The software itself needs a package that's implied. | Read "Implied by a declared or essential package", or leave out `--database`. |
| The software needs one side of a declared choice, or one provider of a declared name, and no other would do. | Run the audit with each of the others installed in its place. |
| A chain holds for the versions and architectures that are installed here, and not for others that you allow. | Run the audit where those are installed. |
| Two names differ only by what looks like an architecture, as `demo:all` and `demo:native` do. | Spell them another way in the inputs. |

A command of its own is just the software's path and arguments, as in `'build/launcher input.txt'`, and
is the software from its start. It must have no shell syntax, and nothing in front, such as `sh`, `env`
or a variable.

## What's proved and what's tested
The proofs start from the samples and from the owners that were found, and end at the findings and the
verdict. Taking samples, finding owners and printing the report are only tested, so an audit can still
pass or fail wrongly. REVIEWS.md has cases that were seen.

A *sighting* records that a process used a file, and whether that use is the software's, the harness's
or unsure. Only the software's uses *count*.

Proved of each sample:
- Every file in it is kept as a sighting, and no earlier sighting is lost. A sighting's process and file
  come from one sample, of the command that it names.
- A process is the software only if it was seen running the software, its parent is the software, or it
  was started as a command of its own.
- A process is the harness only if it's a command's shell, its parent is the harness, or it was seen
  running what `--harness` names.
- What a process of the harness uses never counts. It isn't unsure either, unless that process loads the
  software as a library. A file that `--harness` names never counts, and is never unsure.
- Every other use counts or is unsure. The exception is an open or mapped file that the harness was seen
  with, or that one of its shell lines redirects.
- A program or script that the software runs always counts, unless `--harness` names it.

These rules go by process. They don't keep a module that the harness loads into the software's process,
such as a coverage tool, from making a use count.

Proved of a command's tries:
- With `--retries N` it has at most N + 1, and none after one that succeeded. It has all N + 1 unless one
  succeeds, or the audit ends with no report.
- Its outcome has the true number of tries, how the last one ended, and whether that one showed the
  software. It's marked as suspended, or as hiding a program's files, just if one of its tries was.
- An owner that a try has found for a file stays in its record, whatever later lookups find. Finding the
  right one is only tested.
- Its outcome reaches the verdict and the report. Every sighting from any try is compared with what you
  declared, if an owner was found for its file.

Proved of the findings:
- Every undeclared package has a witness: a sighting of the software using one of its files, with the
  process and the command. A use that's the harness's, or unsure, is never such a witness.
- Call a file *uncovered* if it isn't the software's own, and no owner of it counts as declared or is
  implied. If the software was seen using one, all its owners are undeclared. If the use is unsure,
  they're at least unsure. No other file is ever a witness against a package.
- Each unsure package has an unsure witness. It doesn't count as declared, and isn't also undeclared.
- Each package that's listed as implied has a chain that follows the rules above, and doesn't count as
  declared. Its witnesses are sure or unsure uses of its files, which aren't the software's own and have
  no declared owner. Every implied owner of such a file is listed.
- A chain's start is declared outside a choice, is essential, or was surely used by the software. So the
  harness's uses and unsure ones excuse nothing.
- Each declared package is in exactly one of the three "Declared" sections. It's not observed just if
  every sighting of it or of a provider, if any, is the harness's. One that's perhaps used has an unsure
  witness.
- A file is listed as in no package only if the software surely used it and it isn't the software's own.
- A package is seen only in the harness just if a file of it outside the software was seen, and every
  sighting of it (and of its providers, if it's declared) is the harness's.

Proved of the exit code that goes with a report:
- It's 0 just if no package is undeclared or unsure, every command succeeded and showed the software in
  its last try, and no command is marked as suspended or as hiding files.
- Unsure uses alone never make it 1.

Of the inputs, it's proved that turning a word into a package's name drops nothing but dpkg's colon and a
listed architecture.

The rest is only tested:
- That the samples are true, that each process is found under its parent, and that a try's samples all go
  into one record. Also just when a use is unsure, and which of the harness's files the software
  inherited. The real sampler runs on real processes, and against a model of the kernel whose processes
  go on between any two reads. The model has no threads, and leaves out the cases that samples can't
  tell, which NOTES.md lists.
- Which files `--software`, `--package` and `--harness` name, which lines are commands of the software's
  own, which scripts a process is running, which modules the harness has it load, and which
  redirections a line has.
- That symbolic and hard links lead to the same owner, on generated layouts and on a real disk, and who
  owns a file that was diverted or that a command replaced or removed, or whose links it changed.
- That each file in no package which the software used is listed, unless it's gone by its command's end.
- That the chain which is shown is the shortest, and how ties are settled. The search is compared with a
  model that lists every chain.
- The rest of reading the options, the table, the declared list and the database, and of finding the
  packages that no chain may include.
- That the report prints every finding, and its words and order.
- Reading a try's exit code or signal, stopping it when its time is up, and the total of its samples.
- Noticing a suspension. It's only proved that the audit looks for a signal after it has watched each
  try, and marks that try just if there was one.
- Stopping what a command leaves running, and nothing else. It's only proved that this is attempted
  after every try.
- Noticing a process that hides its files, and whether it has the software's name. That's tried on
  programs that their user can't read, and not on setuid ones.
