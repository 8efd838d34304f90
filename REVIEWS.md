# Reviews
Bugs 1, 2, 4, 8, 9, 10 and 12 have since been fixed, but for the last row of bug 4, which README.md gives
as a limit.

## 2027-01-08, at 08c331c
I ran the built program on Debian's real owner table and status file, and on small made-up ones. I tried
links and folders that change during a command, ways of starting a script, coverage modules, daemons,
retries with timeouts and signals, an audit inside an audit, odd names, and inputs that are cut short or
piped. I also tried 200 commands, 2,000 processes, 3,000 threads and 15,000 descriptors, and each took
seconds. I found no bug in `--retries` or in the chains. I didn't try node, setuid programs or containers.

Below, the options are `--owners owners --declared declared --software build`, and nothing is declared.
`build/tool` and `usr/bin/helper` are test/probe.c. The packages `helper`, `words` and `fixture` own
`usr/bin/helper`, `usr/share/words` and `usr/share/fixture`.

### Bugs, worst first
1. **A used package vanishes if its row goes through a linked folder that the command then removes.**
   - Input: `lib` is a link to `usr/lib`, and the library's one row is `zlib $PWD/lib/libz.so.1`. The
     command is `build/tool load lib/libz.so.1 pause; rm -r usr/lib`, like a test that clears its stage.
   - Right: exit 1, with `zlib` undeclared, as when the row says `usr/lib` or just the file is removed.
     Linked paths have the same owner, and a row owns a file that a command removes (rules 3, 4 and 10).
   - Got: exit 0, and no section lists the file. If `zlib` is declared, it's "not observed". It's also
     exit 0 if the command ends with `mv usr/lib old`, or points `lib` at a copy of the folder.

2. **What a coverage module uses counts against the package, if the environment loads that module.**
   - Input: `tests/Cover.pm` is `package Cover; open F, "<", "usr/share/fixture"; 1;`. `build/p.pl` has
     `#!/usr/bin/perl`, and only waits 0.3 seconds. Give `--harness tests`, and the command
     `PERL5OPT="-Itests -MCover" build/p.pl`.
   - Right: exit 3, with `fixture` unsure, as for `perl -Itests -MCover build/p.pl`. README.md says so of
     a harness that has the interpreter load a module, and rule 2 has no such exception.
   - Got: exit 1, with `fixture` undeclared, in 10 runs of 10.

3. **`dpkg -S` in another language gives made-up packages, and loses the real owner.**
   - Input: the table from `LC_ALL=C.UTF-8 LANGUAGE=de dpkg -S '*'`, which has lines such as
     `Umleitung durch postgresql-common zu: /usr/bin/pg_config.libpq-dev`. The software is the sh script
     `sleep .3 3</usr/bin/pg_config.libpq-dev`. Declare `libpq-dev libc6 libc-bin dash coreutils`.
   - Right: exit 0, as with the English table, or else a refusal. README.md says that what `dpkg -S`
     prints will do.
   - Got: exit 1, with `Umleitung`, `durch`, `zu` and `postgresql-common` undeclared, and `libpq-dev`
     "not observed".

4. **Some scripts that are started by their `#!` line pass as the harness.**
   - Input: `build/tool pause; build/sync; true`, where `build/sync` runs `usr/bin/helper pause`, and:

     | The script | Runs that gave exit 0 |
     |-|-|
     | has `#!/usr/bin/env -S mawk -f` | 3 of 20, and 10 of 10 with `--interval 10ms` |
     | has `#!/usr/bin/env -S perl -l` | 4 of 20 |
     | is bash, and first takes a lock file of its own name: `exec 200> lock/sync` | none of 30, but 19 of 20 with `--interval 10ms` |
     | is Perl, and first sets `$0 = "mydaemon"` | none of 30, but 10 of 10 with `--interval 10ms` |

   - Right: never exit 0. The script and its helper both last 0.3 seconds, and NOTES.md says that a script
     is recognized if it was started by its `#!` line. That's also README.md's way around an unlisted
     interpreter or option. With `#!/usr/bin/mawk -f`, another name for the lock, or no `$0`, no run passed.
   - Got: exit 0, as in the table.

5. **A harness that reads /proc can end the whole audit.**
   - Input: `build/tool pause; tests/poll.pl`, where that script is
     `for (1..2000) { $p = fork or exit; open F, "<", "/proc/$p/stat"; <F>; waitpid $p, 0; close F }`.
   - Right: exit 0 and a report, since files in /proc don't count.
   - Got: exit 2 and no report in 6 runs of 10, with `"/proc/N/stat": the system reported an error`.
     Loops of `ps` and `pgrep` didn't bring it on.

6. **A daemon's file is unsure even in a command of its own.**
   - Input: `build/tool daemonize open usr/share/words pause`.
   - Right: exit 1, with `words` undeclared. README.md says that a command of its own settles this doubt,
     since no harness comes between.
   - Got: exit 3 in 20 runs of 20, and the advice to "give the software a command of its own".

7. **Software that hides nothing is said to hide its files.**
   - Input: for four seconds, a C program makes the folder `q`, maps `q/f`, removes both, and then makes
     and removes a symbolic link `q` to a folder. It pauses 30 µs after the mapping and after the link.
   - Right: exit 0, as when `q` comes back as a plain file.
   - Got: exit 3 each time, with `the system hid the files of` that program, though it ran as root.

### Gaps for the owner to decide
Each of these gave exit 0 while the software used or needed an undeclared package. README.md doesn't
list the first two.
- With `--retries`, a try runs out of time, and its SIGTERM handler runs the helper for 0.3 seconds.
  Nothing is watched then, and the next try succeeds.
- The harness runs a folder, as in `python3 build/app`, and another part of the software is seen.
- The harness sources the software or runs it by `python3 -m`, and another part of it is seen.
- The harness runs a launcher that's just `exec usr/bin/helper pause` (10 runs of 20).
- A script reads a file and closes it at once (20 runs of 20).
- A try fails early, and the retry succeeds by skipping the use.
- The software opens a file that the harness also redirected to it.
- A process that's left running makes the use more than a second after its command ends.
- The table is cut short in the middle of a row. The file is then only "Used, but in no package".
- The packaged program is hard-linked into the software's folder.
- The software itself uses a package that's implied, or is one side of a declared choice.

One gap gave a false exit 1, in 6 runs of 20: the software runs a stand-in, named by `--harness`, that's
just `exec usr/bin/helper pause`.

## 2027-01-08, second review, at 68d5940
The code hasn't changed, so the list above stands, and this one adds to it. I tried processes that rename
themselves, names that aren't ASCII, rows that are links, stand-ins, and what makes a command of its own.
I found no bug with strace, gdb, valgrind or `make -j`, with memfds, pidfds, very deep or deleted folders,
inherited signals and descriptors, a full disk for the report, or extreme times. A table of 2,000,000 rows
took 10 seconds, and 40,000 mapped files took 5. I didn't try node, setuid programs or containers either.

The options and packages are as above, and the interval is the default.

### Bugs, worst first
8. **A process that keeps changing its title goes unwatched, with its children, and the audit passes.**
   - Input: the command is `build/title`, which is this script:

         #!/usr/bin/perl
         use Time::HiRes qw(time sleep);
         sleep .1; open F, "<", "usr/share/words";
         $end = time + 2; while (time < $end) { $0 = "item " . ++$i }

   - Right: exit 1, with `words` undeclared, as without `$0`, or at least exit 3. The file is open for two
     seconds, and README.md excuses only a use that falls between two samples.
   - Got: exit 0 in 10 runs of 10, and no `incomplete` line. A loop that sets `$0 = "line $."` for each line
     of a large packaged file passed in 13 of 20, with thousands of samples reported. A harness that changes
     its title as it polls for the software hid that whole run of it, in 10 of 10. One change in each
     millisecond did no harm.

9. **A long name that isn't ASCII makes the software pass as the harness.**
   - Input: `build/tool pause; build/синхронизация; true`. That script has `#!/usr/bin/mawk -f` and
     `BEGIN { system("usr/bin/helper pause") }`. Its name's 15th byte is in the middle of a character.
   - Right: never exit 0, since it's started by its `#!` line. Named `синхрон` or `synchronization-long`, it
     never passed.
   - Got: exit 0 in 10 runs of 10.
   - It's the same for a program that hides its files, against rule 6. Copy the tool to
     `build/проверка-связи`, with mode 111, and start the audit by `build/tool drop-rights run`. Then
     `build/tool pause; build/проверка-связи open usr/share/words pause; true` gave exit 0 in 5 runs of 5.
     Named `check-connection-long`, it gave exit 3.

10. **A row that's a symbolic link loses its file if a command installs or replaces that file.**
    - Input: `st/libq.so.1` is a link to `libq.so.1.2`, which isn't there yet, and its package's one row is
      `libq $PWD/st/libq.so.1`. The command is
      `cp usr/lib/libz.so.1 st/libq.so.1.2; build/tool load st/libq.so.1 pause`.
    - Right: exit 1, with `libq` undeclared, as when the same audit is run again. Linked paths have the same
      owner, and rule 4's exception is only for hard links.
    - Got: exit 0 each time. If `libq` is declared, it's "not observed". It's also exit 0, with the file
      "in no package", if the file was there and `mv` replaces it, even in an earlier command.

11. **A package is reported as its own undeclared dependency.**
    - Input: on Debian, `--package openssl --database /var/lib/dpkg/status`, the table from `dpkg -S`, and
      `/usr/bin/openssl crl2pkcs7 -nocrl -certfile /usr/lib/ssl/cert.pem -out /dev/null`. That path is
      openssl's link to a generated file with no row. Or let `demo` own `build/tool` and a link
      `usr/share/state` to such a file, and give `--package demo 'build/tool open usr/share/state pause'`.
    - Right: exit 0, with the file as the software's own or in no package. No package depends on itself.
    - Got: exit 1 in 10 runs of 10, with `openssl` undeclared for `/etc/ssl/certs/ca-certificates.crt`.
      Likewise `demo` is undeclared.

12. **A bash script that's already recognized changes sides while it holds a file of its own name.**
    Unlike bug 4, this needs no unlucky timing, and a command of its own doesn't help.
    - Input: the command is `build/sync`, and the audit is run with `2> logs/sync`. The script has
      `#!/bin/bash` and `work() { usr/bin/helper pause; }; sleep .3; work > /dev/null`.
    - Right: exit 1, with `helper` undeclared, as with `2> logs/sync.log`.
    - Got: exit 0 in 10 runs of 10, with `helper` "Seen only in the harness".
    - The reverse breaks rule 2. Give `--harness tests tests/tool`, where that bash script is
      `exec {fd}< build/tool; build/tool pause; usr/bin/helper pause; true`. It gave exit 1, with `helper`
      undeclared, in 10 of 10. Named `tests/check`, it gave the right answer, exit 0.

13. **The harness's redirected file counts against the package if the software maps it and closes it.**
    - Input: `build/mapin < usr/share/fixture`, where that C program is
      `mmap(0, 1, PROT_READ, MAP_PRIVATE, 0, 0); close(0); usleep(300000);`.
    - Right: exit 0, as without the `close`. The line spells the redirection out, so it's the harness's.
    - Got: exit 1, with `fixture` undeclared, in 12 runs of 20, and exit 3 in the rest.

14. **A stand-in's start through pyenv counts against the package.**
    - Input: `--harness tests 'build/tool run tests/standin'`. The stand-in has `#!/usr/bin/env python3`, and
      sleeps for 0.3 seconds. `python3` is pyenv's shim, and the table has rows for bash and env.
    - Right: exit 0, or else 3. Rule 2 excepts a stand-in only if it's never recognized. This one is: given a
      row, it's "Seen only in the harness" in the same report.
    - Got: exit 1 in 30 runs of 40, with `bash` and `coreutils` undeclared.

15. **A `~` inside a word keeps a line from being a command of its own.**
    - Input: `p-1~rc1/b/tool open usr/share/words pause`, where `p-1~rc1/b` is a link to `build`. Debian's
      versions often have a `~`. One in an argument, as in `pkg-1.0~rc1.tar`, is enough.
    - Right: exit 1, as in 20 runs of 20 with the path in quotes. A shell does nothing with that `~`.
    - Got: exit 3 in 16 of 20, and the advice to "give the software a command of its own".

16. **The software's own `LD_PRELOAD` is put down to the harness, even in a command of its own.**
    - Input: `build/pre`, the sh script `LD_PRELOAD=$PWD/usr/lib/libz.so.1 exec build/tool pause`.
    - Right: exit 1, with `zlib` undeclared, since no harness comes between, and the audit had no preload.
    - Got: exit 3 in 15 runs of 100, with "the harness preloaded a library".

### Gaps for the owner to decide
- On Debian, software that reads `/etc/ssl/certs/ca-certificates.crt` and declares `ca-certificates` gets
  exit 1, with `openssl` undeclared. Declaring `openssl` in its place gives exit 0. That follows NOTES.md's
  rule for links, but it's the wrong advice for most programs that use TLS.
- `aa [linux-any] | bb`, as in debian/control, is read as `aa` and a choice of `[linux-any]` or `bb`. So what
  `aa` depends on is implied, and an audit that gives exit 1 with `aa | bb` gives exit 0.
- A row that ends with a space or a `# comment` owns nothing, with no warning, so its use gives exit 0.
- A stand-in that's a library makes the libraries that it needs count, though `--harness` names it. With
  `build/tool load tests/libmock.so pause`, `zlib` was undeclared. README.md's section on proofs allows that,
  but rule 2 doesn't.
