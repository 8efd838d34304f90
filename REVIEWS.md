# Reviews

## 2027-01-08, at 08c331c
I ran the built program on Debian's real owner table and status file, and on small made-up ones. I tried
links and folders that change during a command, ways of starting a script, coverage modules, daemons,
retries with timeouts and signals, an audit inside an audit, odd names, and inputs that are cut short or
piped. I also tried 200 commands, 2,000 processes, 3,000 threads and 15,000 descriptors, and each took
seconds. I found no bug in `--retries` or in the chains. I didn't try node, setuid programs or containers.

Below, the options are `--owners owners --declared declared --software build`, and nothing is declared.
`build/tool` and `usr/bin/helper` are test/probe.c. The packages `helper`, `words` and `fixture` own
`usr/bin/helper`, `usr/share/words` and `usr/share/fixture`.

### Bugs, worst first
1. **A used package vanishes if its row goes through a linked folder that the command then removes.**
   - Input: `lib` is a link to `usr/lib`, and the library's one row is `zlib $PWD/lib/libz.so.1`. The
     command is `build/tool load lib/libz.so.1 pause; rm -r usr/lib`, like a test that clears its stage.
   - Right: exit 1, with `zlib` undeclared, as when the row says `usr/lib` or just the file is removed.
     Linked paths have the same owner, and a row owns a file that a command removes (rules 3, 4 and 10).
   - Got: exit 0, and no section lists the file. If `zlib` is declared, it's "not observed". It's also
     exit 0 if the command ends with `mv usr/lib old`, or points `lib` at a copy of the folder.

2. **What a coverage module uses counts against the package, if the environment loads that module.**
   - Input: `tests/Cover.pm` is `package Cover; open F, "<", "usr/share/fixture"; 1;`. `build/p.pl` has
     `#!/usr/bin/perl`, and only waits 0.3 seconds. Give `--harness tests`, and the command
     `PERL5OPT="-Itests -MCover" build/p.pl`.
   - Right: exit 3, with `fixture` unsure, as for `perl -Itests -MCover build/p.pl`. README.md says so of
     a harness that has the interpreter load a module, and rule 2 has no such exception.
   - Got: exit 1, with `fixture` undeclared, in 10 runs of 10.

3. **`dpkg -S` in another language gives made-up packages, and loses the real owner.**
   - Input: the table from `LC_ALL=C.UTF-8 LANGUAGE=de dpkg -S '*'`, which has lines such as
     `Umleitung durch postgresql-common zu: /usr/bin/pg_config.libpq-dev`. The software is the sh script
     `sleep .3 3</usr/bin/pg_config.libpq-dev`. Declare `libpq-dev libc6 libc-bin dash coreutils`.
   - Right: exit 0, as with the English table, or else a refusal. README.md says that what `dpkg -S`
     prints will do.
   - Got: exit 1, with `Umleitung`, `durch`, `zu` and `postgresql-common` undeclared, and `libpq-dev`
     "not observed".

4. **Some scripts that are started by their `#!` line pass as the harness.**
   - Input: `build/tool pause; build/sync; true`, where `build/sync` runs `usr/bin/helper pause`, and:

     | The script | Runs that gave exit 0 |
     |-|-|
     | has `#!/usr/bin/env -S mawk -f` | 3 of 20, and 10 of 10 with `--interval 10ms` |
     | has `#!/usr/bin/env -S perl -l` | 4 of 20 |
     | is bash, and first takes a lock file of its own name: `exec 200> lock/sync` | none of 30, but 19 of 20 with `--interval 10ms` |
     | is Perl, and first sets `$0 = "mydaemon"` | none of 30, but 10 of 10 with `--interval 10ms` |

   - Right: never exit 0. The script and its helper both last 0.3 seconds, and NOTES.md says that a script
     is recognized if it was started by its `#!` line. That's also README.md's way around an unlisted
     interpreter or option. With `#!/usr/bin/mawk -f`, another name for the lock, or no `$0`, no run passed.
   - Got: exit 0, as in the table.

5. **A harness that reads /proc can end the whole audit.**
   - Input: `build/tool pause; tests/poll.pl`, where that script is
     `for (1..2000) { $p = fork or exit; open F, "<", "/proc/$p/stat"; <F>; waitpid $p, 0; close F }`.
   - Right: exit 0 and a report, since files in /proc don't count.
   - Got: exit 2 and no report in 6 runs of 10, with `"/proc/N/stat": the system reported an error`.
     Loops of `ps` and `pgrep` didn't bring it on.

6. **A daemon's file is unsure even in a command of its own.**
   - Input: `build/tool daemonize open usr/share/words pause`.
   - Right: exit 1, with `words` undeclared. README.md says that a command of its own settles this doubt,
     since no harness comes between.
   - Got: exit 3 in 20 runs of 20, and the advice to "give the software a command of its own".

7. **Software that hides nothing is said to hide its files.**
   - Input: for four seconds, a C program makes the folder `q`, maps `q/f`, removes both, and then makes
     and removes a symbolic link `q` to a folder. It pauses 30 µs after the mapping and after the link.
   - Right: exit 0, as when `q` comes back as a plain file.
   - Got: exit 3 each time, with `the system hid the files of` that program, though it ran as root.

### Gaps for the owner to decide
Each of these gave exit 0 while the software used or needed an undeclared package. README.md doesn't
list the first two.
- With `--retries`, a try runs out of time, and its SIGTERM handler runs the helper for 0.3 seconds.
  Nothing is watched then, and the next try succeeds.
- The harness runs a folder, as in `python3 build/app`, and another part of the software is seen.
- The harness sources the software or runs it by `python3 -m`, and another part of it is seen.
- The harness runs a launcher that's just `exec usr/bin/helper pause` (10 runs of 20).
- A script reads a file and closes it at once (20 runs of 20).
- A try fails early, and the retry succeeds by skipping the use.
- The software opens a file that the harness also redirected to it.
- A process that's left running makes the use more than a second after its command ends.
- The table is cut short in the middle of a row. The file is then only "Used, but in no package".
- The packaged program is hard-linked into the software's folder.
- The software itself uses a package that's implied, or is one side of a declared choice.

One gap gave a false exit 1, in 6 runs of 20: the software runs a stand-in, named by `--harness`, that's
just `exec usr/bin/helper pause`.
