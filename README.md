# depwitness

depwitness finds the dependencies that work only because they happen to be installed on your machine. It
runs your package's tests, and takes samples of the programs, libraries and data files that your software
is using. It then compares the packages that own those files with the ones that you declared. One such
run is called an *audit*. It works only on Linux.

## A first audit
Build the program with `stet build`, which writes tmp/main, and put that on your PATH as `depwitness`. The
examples are for Debian, and need make and jq.

### Auditing a build folder's tests
In an empty folder, make a small project to try it on. Its one program needs jq, which it doesn't declare.

    mkdir build
    printf '#!/bin/sh\nsleep 0.2\njq .name\n' > build/show-name
    chmod +x build/show-name
    printf 'check:\n\t(echo {}; sleep 1) | build/show-name\n' > Makefile
    echo 'libc6, curl' > declared.txt

Then make a table of which package owns each file, and audit the tests.

    LC_ALL=C dpkg -S '*' > owners.txt
    depwitness --owners owners.txt --declared declared.txt --database /var/lib/dpkg/status \
      --software build 'make check'

This is part of the report:

    Undeclared:
      jq
        file:    /usr/bin/jq (executed)
        process: 2972 jq .name
        command: make check

    Declared, but not observed:
      curl
      (These may still be needed: samples miss brief uses, and tests don't reach everything.)

    Declared and observed:
      libc6

    Seen only in the harness:
      make

The three lines under jq are its *witness*: the file that was used, the process that used it, and the
command that led to that. make isn't held against you, since it belongs to the *harness*, which is all that
runs and tests your software. The audit exits with 1. If you add jq to declared.txt, it exits with 0.

### Auditing an installed package
This checks jq itself against its own Depends field.

    LC_ALL=C dpkg -S '*' > owners.txt
    depwitness --owners owners.txt --database /var/lib/dpkg/status --package jq \
      '(echo 1; sleep 1) | jq .'

It passes. jq uses libonig5 without declaring it, but that's *implied*, since it comes with libjq1:

    Implied by a declared or essential package:
      libonig5
        via:     libjq1 > libonig5
        file:    /usr/lib/x86_64-linux-gnu/libonig.so.5.3.0 (loaded)
        process: 3467 jq .
        command: (echo 1; sleep 1) | jq .

### Reading the result
A package is *unsure* if the samples can't tell whether your software or the harness used it. The report
then says how to settle that.

| Exit code | What it means |
|-|-|
| 0 | No package is undeclared or unsure, and every command succeeded and could be watched. |
| 1 | A package is undeclared. |
| 2 | The audit couldn't run. |
| 3 | Inconclusive. None is undeclared, but one is unsure, the audit was suspended (as by Ctrl-Z) while it watched a command, or a command failed, never showed the software or hid its files. |

Each declared package is in one of three sections. It's "Declared and observed" if the software surely
used it or a provider, "Declared, and perhaps used" if there's just an unsure use, and otherwise
"Declared, but not observed". An unobserved package may well be needed.

Samples miss brief uses, so a pass doesn't show that your list is complete. If a result surprises you, see
[Known faults and limits](#known-faults-and-limits).

## Inputs
| Input | What it does |
|-|-|
| `COMMAND...` | These shell lines are run in turn with no input. Their output goes to standard error. |
| `--owners FILE` | This table has a row for each file, as in `sed /bin/sed`. What `LC_ALL=C dpkg -S` prints will do. |
| `--declared FILE` | This lists package names, with commas, spaces or line breaks between them. `#` starts a comment. A Depends field's value will do, as in `libc6 (>= 2.34), mawk \| gawk`. Versions are ignored, and each side of a choice is declared. |
| `--database FILE` | This is dpkg's status file, which says what comes with each package. With `--package`, you may then leave out `--declared`, and the list is those packages' Depends and Pre-Depends. |
| `--package NAME` | That package's files in the table are the software. |
| `--software PATH` | That file or folder is the software, as in `--software build`. |
| `--harness PATH` | That file or folder is the harness, as in `--harness build/tests`. |
| `--interval TIME` | This is the pause between samples. The default, 0.1ms, keeps about half a core busy. |
| `--timeout TIME` | A command that takes longer is stopped. Each try gets the whole time. |
| `--retries N` | A command that fails is run again, up to N more times. N is from 0 to 100, and is 0 by default. |
| `--all` | The report lists every witness, and not just the first for each package. |

A name may have colons, as `Text::CSV` and `org.demo:csv` do. Only the colon that dpkg puts after a name
is dropped, and an architecture that NOTES.md lists, so `libz1:amd64:` and `libz1:any` are both `libz1`.

## The software and the harness
A process is the software once a sample sees it running one of the software's programs or scripts,
and so is all that it starts from then on. Everything else is the harness, and so is whatever
`--harness` names, even if the software runs or reads it. Use that for fixtures, coverage tools and
stand-ins. A *stand-in* is a program or a library that your tests put in place of a real one, such as a fake
`sendmail`.

A *launcher* is a script that only hands its process over to another program, as `exec usr/helper` does.
It may be gone before a sample sees it, and then nothing shows that the software was there.

You can prevent that, and most other doubts, by giving the software *a command of its own*. That's a
command with just the software's path and arguments, as in `'build/launcher input.txt'`, and it's the
software from its start. It must have no shell syntax, and nothing in front, such as `sh`, `env` or a
variable.

A script that's started by its `#!` line is recognized whatever interpreter and options the line gives,
directly or through `env`. A program that only reads the script, as a linter does, stays the harness,
unless it has the very name and options with which that line ends.

What the harness redirects to the software's standard streams is the harness's, also in the processes
that inherit them, and even if the software opens that file too. But the software may redirect a stream
itself before it's first seen, as by `exec < file` on a script's first line. So the file is unsure
unless there's a sign that the harness did it: the process that started the software was seen with
that file open, or a shell line of the harness spells it out, as in `build/tool < /usr/share/words`.

Samples can't always tell the two apart. An unsure use doesn't count against your package, but it's
no pass either, unless the file is the software's own, or has a declared or implied owner, or none.

| What's unsure | To settle it |
|-|-|
| A file or a child that the software has when it's first seen, since the harness may have left it | Name it with `--harness` if it's the harness's. Otherwise give the software a command of its own with no shell syntax, as in `'build/tool input.txt'`. Then no harness comes between. |
| A process whose parent ended before it was seen | If it's the harness's, name its program with `--harness`. Otherwise declare the package. |
| What the software loads or opens while the harness has set `LD_PRELOAD` or `LD_AUDIT`, or has its interpreter load a module, as by `perl -M` or `node -r`, on its command line or in `PERL5OPT`, `RUBYOPT` or `NODE_OPTIONS` | Run the software without them. |
| What a test program uses after it loads the software as a library | Name the test program with `--software`, so that all of that counts. |

## What comes with a declared package
With `--database`, a package that provides a declared name counts as declared, and a use of it is also a
use of that name. Any other package is implied if a chain leads to it. A chain starts at one of these:
- a package that's declared by its own name, outside a choice
- a side of a declared choice, or a provider, if the software surely used one of its files in any command
- an essential package.

Each link is a Depends or Pre-Depends entry that names just one installed package. Choices and provided
names aren't followed, since another machine may choose otherwise. No chain includes a package that
`--package` names, since its installed dependencies may be out of date.

A file with an implied owner makes no package undeclared or unsure. The report lists that owner with its
shortest chain. Among equals it prefers a declared start, and then byte order.

Samples can't tell whether your software or a dependency wanted an implied package. So read that section,
and declare any that your software uses itself, since the dependency may stop bringing it.

## Flaky commands
Each run of a command is a *try*. A try fails if it exits with a code other than 0, is killed by a signal
or runs out of time. With `--retries`, the command is then run again, before the next one. Nothing else
brings a retry. The last try decides whether the command succeeded, and the report gives no earlier
failure. It lists the command once:

    build/tool input.txt
      2,480 samples in 3 tries

Only the failure is forgiven. What the software used in a failed try still counts, and a suspension or
hidden files in any try make the audit inconclusive. The try that succeeds has to show the software itself.

## What's proved and what's tested
The proofs start from the samples and from the owners that were found, and end at the findings and the
verdict. Taking samples, finding owners and printing the report are only tested, so an audit can still
pass or fail wrongly. The next section lists the known ways.

A *sighting* records that a process used a file, and whether that use is the software's, the harness's
or unsure. Only the software's uses *count*.

These are proved of each sample:
- Every file in it is kept as a sighting, and no earlier sighting is lost. A sighting's process and file
  come from one sample, of the command that it names.
- A process is the software only if it was seen running the software, its parent is the software, or it
  was started as a command of its own.
- A process is the harness only if it's a command's shell, its parent is the harness, or it was seen
  running what `--harness` names.
- What a process of the harness uses never counts. It isn't unsure either, unless that process loads the
  software as a library. A file that `--harness` names never counts, and is never unsure.
- Every other use counts or is unsure. The exception is an open or mapped file that the harness was seen
  with, or that one of its shell lines redirects.
- A program or script that the software runs always counts, unless `--harness` names it.

These rules go by process. They don't keep a module that the harness loads into the software's process,
such as a coverage tool, from making a use count.

These are proved of a command's tries:
- With `--retries N` it has at most N + 1, and none after one that succeeded. It has all N + 1 unless one
  succeeds, or the audit ends with no report.
- Its outcome has the true number of tries, how the last one ended, and whether that one showed the
  software. It's marked as suspended, or as hiding a program's files, just if one of its tries was.
- An owner that a try has found for a file stays in its record, whatever later lookups find. Finding the
  right one is only tested.
- Its outcome reaches the verdict and the report. Every sighting from any try is compared with what you
  declared, if an owner was found for its file.

These are proved of the findings:
- Every undeclared package has a witness: a sighting of the software using one of its files, with the
  process and the command. A use that's the harness's, or unsure, is never such a witness.
- Call a file *uncovered* if it isn't the software's own, and no owner of it counts as declared or is
  implied. If the software was seen using one, all its owners are undeclared. If the use is unsure,
  they're at least unsure. No other file is ever a witness against a package.
- Each unsure package has an unsure witness. It doesn't count as declared, and isn't also undeclared.
- Each package that's listed as implied has a chain that follows the rules above, and doesn't count as
  declared. Its witnesses are sure or unsure uses of its files, which aren't the software's own and have
  no declared owner. Every implied owner of such a file is listed.
- A chain's start is declared outside a choice, is essential, or was surely used by the software. So the
  harness's uses and unsure ones excuse nothing.
- Each declared package is in exactly one of the three "Declared" sections. It's not observed just if
  every sighting of it or of a provider, if any, is the harness's. One that's perhaps used has an unsure
  witness.
- A file is listed as in no package only if the software surely used it and it isn't the software's own.
- A package is seen only in the harness just if a file of it outside the software was seen, and every
  sighting of it (and of its providers, if it's declared) is the harness's.

These are proved of the exit code that goes with a report:
- It's 0 just if no package is undeclared or unsure, every command succeeded and showed the software in
  its last try, and no command is marked as suspended or as hiding files.
- Unsure uses alone never make it 1.

Of the inputs, it's proved that turning a word into a package's name drops nothing but dpkg's colon and a
listed architecture.

The rest is only tested. The tests check these things:
- The samples are true, each process is found under its parent, and a try's samples all go into one
  record. The right uses are unsure, and the right files are taken as inherited from the harness. The real
  sampler runs on real processes, and against a model of the kernel whose processes go on between any two
  reads. The model has no threads, and leaves out the cases that samples can't tell, which NOTES.md lists.
- `--software`, `--package` and `--harness` name the right files. The audit tells which lines are commands
  of the software's own, which scripts a process is running, which modules the harness has it load, and
  which redirections a line has.
- Symbolic and hard links lead to the same owner, on generated layouts and on a real disk. A file has the
  right owner if it was diverted, or if a command replaced it, removed it or changed its links.
- Each file in no package which the software used is listed, unless it's gone by its command's end.
- The chain that's shown is the shortest, and ties are settled as above. The search is compared with a
  model that lists every chain.
- The options, the table, the declared list and the database are read correctly, and the packages that no
  chain may include are found.
- The report prints every finding, in the right words and order.
- A try's exit code or signal is read, it's stopped when its time is up, and its samples are totaled.
- A suspension is noticed. It's only proved that the audit looks for a signal after it has watched each
  try, and marks that try just if there was one.
- What a command leaves running is stopped, and nothing else is. It's only proved that this is attempted
  after every try.
- A process that hides its files is noticed, and so is whether it has the software's name. That's tried on
  programs that their user can't read, and not on setuid ones.

## Known faults and limits

### How an audit can pass wrongly
These are the known ways to get exit code 0 while the software needs a package that you didn't declare.

| No sample shows the use | The way around it |
|-|-|
| Your commands never reach it. | Add one that does. |
| A try fails before it gets there, and the retry succeeds by skipping that test or by doing without the package. | Have each try start afresh, or leave out `--retries`. |
| It starts and ends between two samples, as a file that's read and closed at once usually does. A long `--interval` or a busy machine widens that gap, and so does a debugger or a freezer that holds up the audit with no SIGCONT. | None is sure. Use a short interval on a quiet machine, and repeat the use or make it last. |
| It's a package's script that your software runs, and it replaces its title before a sample sees it. Its files and children still count. | None. |
| The file's name is removed before a sample sees it, even if it's still open. | None. |
| A process that a command left running makes it more than a second after the command ends. | Have the command wait for that process. |
| A try runs out of time, and makes the use in its SIGTERM handler, when nothing is watched. Then a retry succeeds. | Leave out `--retries`, so that running out of time is inconclusive, or add a command that sends the signal itself. |
| An outside service does the work, or the file is in a container's own mounts. | Start the service in the command, or run the audit inside the container. |
| The software hides its files, as a setuid program does, and the harness starts it under a name that none of the software's files has, or it takes one before it's seen. | Give it a command of its own, which makes the audit inconclusive. |

| The use is taken for the harness's | The way around it |
|-|-|
| The harness sources or imports the software, or runs it as `python -m` and `java -jar` do. | Name the program that loads it with `--software`. |
| The harness runs a folder of the software, as in `python3 build/app`. | Run the script itself, as in `python3 build/app/__main__.py`. |
| The harness runs a launcher that hands over before a sample sees it, as `exec usr/helper` often does. | Give it a command of its own. |
| The harness gives an interpreter the software's script on standard input, as /dev/fd/N, or with an option that src/interpreters.stet doesn't list. Or that interpreter isn't listed there. | Start the script by its `#!` line. |
| A script replaces its title before a sample sees it, as `$0 = "mydaemon"` on its first line may. Nothing then shows which script it is. | Give it a command of its own, or have it wait a moment first. |
| A script's `#!` line names a wrapper that at once hands over to another program or other options, so it's a launcher. | Give it a command of its own. |
| The script has a relative path, no shell is seen holding it open, and PWD is stale or the script changes folders before it's seen. | Start it by its absolute path. |
| The harness runs the software from a place that isn't named: a copy, a hard link, or the target of a symbolic link in a named folder. | Name that file with `--software` too. |
| The software becomes a stand-in, and leaves it a file or a child that no sample has seen yet. | Audit it without the stand-in too. |
| A subreaper in the harness adopts the software's orphan before it's seen. | Give the software a command of its own. |
| The software opens a file that the harness also redirected to it. Or it puts one on a stream before it's first seen, while there's a sign that the harness might have. | Give the software a command of its own, or pipe the file to it. |
| The software closes a descriptor that the harness left open, and opens that file at the same number before a sample has seen it closed. | Give the software a command of its own. |
| The software itself needs a file or a program that `--harness` names. | Audit it without that option too. |

| The use isn't put down to the missing package | The way around it |
|-|-|
| The table has no row for the file. Or the software uses a copy of it, or a hard link to one that a command installs, replaces or removes. | Read "Used, but in no package", which lists it unless it's gone by the end of its command. |
| The file's row ends with a space or a `# comment`, so it owns nothing. There's no warning. | End each row with its path, and put comments on lines of their own. |
| A command moves the file, or points its row at another, between the start of the use and the next sample. Or it both makes and removes the way to the file in that time. | Have the command wait a moment first. |
| In a large table, a command makes a row's link only just before a brief use, and the file's name doesn't start with the link's. Or it makes a link during the use. Such rows are checked eight at each sample. | Make the link before the audit, even if it leads nowhere yet, or list the file itself. |
| The file is in a folder that `--software` names, if only by a hard link, so it's the software's own. | Name the software more narrowly. |
| All that the software needs of the package is a folder, a device, or a symbolic link to another package's file. | None. |
| The file has several owners, and another of them is declared or implied. | Leave just the one that's needed in the table. |
| The software itself needs a package that's implied. | Read "Implied by a declared or essential package", or leave out `--database`. |
| The software needs one side of a declared choice, or one provider of a declared name, and no other would do. | Run the audit with each of the others installed in its place. |
| The declared list has architectures in brackets, as debian/control may. `aa [linux-any] \| bb` is read as `aa`, and a choice of `[linux-any]` or `bb`. So what `aa` depends on is implied. | Take out the brackets and what's in them. |
| A chain holds for the versions and architectures that are installed here, and not for others that you allow. | Run the audit where those are installed. |
| Two names differ only by what looks like an architecture, as `demo:all` and `demo:native` do. | Spell them another way in the inputs. |

### How an audit can blame a package wrongly
These are the known ways to get exit code 1 for a package that you needn't declare.

| What happens | The way around it |
|-|-|
| The harness loads a module by Python's `sitecustomize`, `BASH_ENV`, `JAVA_TOOL_OPTIONS`, a settings file or any other way that doesn't make uses unsure. What the module uses then counts. That also goes for `PERL5OPT`, `RUBYOPT` and `NODE_OPTIONS` if the interpreter is embedded or renamed. | Run the software without the module, or name its files with `--harness`. |
| The software runs a stand-in that hands over at once, as `exec usr/helper` does. The stand-in is usually gone before a sample sees it, so its helper counts. | Name the helper too, as in `--harness usr/helper`, and any program that it hands over to in turn. |
| The software runs a stand-in whose interpreter starts through a shim, as pyenv's `python3` does. The shim's programs, such as bash and env, may count. | Put the real interpreter's path in the stand-in's `#!` line. |
| The software loads a stand-in that's a library. The libraries that it needs count, though `--harness` names it. | Name those libraries with `--harness` too. |
| The harness redirects a file to the software, which maps it and closes the stream. The file then counts, or is unsure. | Name the file with `--harness`. |
| The table comes from `dpkg -S` in another language than English. Its remarks on diverted files are read as rows, which makes up packages and loses the real owner. | Put `LC_ALL=C` before `dpkg -S`. |
| A generated file has no row, so it goes to a package that only ships a link to it. On Debian, software that reads /etc/ssl/certs/ca-certificates.crt is told to declare `openssl`, even if it rightly declares `ca-certificates`. | Add a row for the file itself, as in `ca-certificates /etc/ssl/certs/ca-certificates.crt`. |
| The package that `--package` names ships such a link, and uses the file. It's then reported as its own undeclared dependency, as `openssl` is. | Add a row for the file itself, or name the file with `--software`. |

### How an audit can fail to give an answer
These known faults give exit code 2 or 3, where the audit should have passed or failed.

| What happens | The way around it |
|-|-|
| A process has another's file in /proc open as that one is reaped, as a harness that polls /proc/PID/stat may. The audit can then end with exit code 2, "the system reported an error" and no report. | Run the audit again, or leave out the test that polls. |
| The software becomes a daemon and opens a file at once. That's unsure even in a command of its own, though the report advises one. | Declare the package, or have the daemon wait a moment before it opens the file. |
| A `~` inside a word, as in `pkg-1.0~rc1.tar`, keeps a line from being a command of its own. So uses may be unsure. | Put that word in quotes. |
| The software's own script sets `LD_PRELOAD` and at once hands over. The preload may be put down to the harness, even in a command of its own, so uses are unsure. | Run the audit again, or have the script wait a moment first. |
| The software maps a file, removes its folder, and briefly puts a symbolic link in that folder's place. The report may say that the system hid its files, though nothing was hidden. | Give the link another name. |
