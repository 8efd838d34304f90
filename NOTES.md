# Notes

## Rules that must always hold
Each exception is an accepted limit. README.md gives the ways around them, and lists the known faults.
1. Every undeclared package comes with a process, a file and the command that exposed it.
2. Files that only my harness uses never count against my package. What only it used, or may have used,
   never excuses another package either. The exceptions are what these use:
   - A stand-in that the software runs, if it's never recognized.
   - A stand-in's orphan, if a subreaper in the software adopts it before it's seen.
   - A script of the harness that's mistaken for one of the software's with the same relative path.
   - A program whose name and arguments are just what would start a script by its `#!` line.
   - A module that the harness loads into the software, other than by LD_PRELOAD, LD_AUDIT, or an option
     of perl, ruby or node on its command line or in PERL5OPT, RUBYOPT or NODE_OPTIONS.
3. If my software was seen to use a package that doesn't count as declared, the report tells me, unless
   that file is the software's own or has a declared owner too. If it has implied owners, just those are
   listed. A declared package is called not observed only if no sample showed a use of it, or of a
   provider, that was or may have been the software's. The exceptions to both are these uses, which pass
   as the harness's or as no package's:
   - Any by software that the harness runs, or by what that starts, while it isn't recognized.
   - Any of a file that `--harness` names.
   - A file or a child that the software leaves to a stand-in before a sample has seen it.
   - Any by an orphan that a subreaper in the harness adopts before it's seen.
   - The software's own use of a file that the harness also redirected to it, or that it puts on a
     stream before it's first seen while there's a sign that the harness might have.
   - A file that the harness left open, and that the software opens again at the same number before a
     sample has seen it closed.
   - A file whose name is removed before a sample sees it, even if it's still open.
   - A file that rule 4 leaves with no owner.
4. A file has the same owner by whichever link it's reached, and by whichever symbolic link its row
   reaches it. It keeps the owner that its row gave it when it was used, whatever a command then does to
   the links and folders on the way. The exceptions:
   - A file that a command installed or replaced, whose row doesn't own its other hard links.
   - A file that's moved, or whose row is turned to another, before a sample has seen the use.
   - A row that a command changes, if it isn't checked while the use lasts.
5. A dependency that wasn't observed is never called unnecessary.
6. An audit that saw too little of a command never exits with 0. It saw too little in these cases:
   - The command's last try failed, ran out of time or never showed the software. It isn't enough that a
     failed try showed the software, since the retry may have skipped the test.
   - The audit was suspended while it watched any try.
   - A process hid its files in any try. The exception is a hidden process of the harness, which matters
     only if it has the software's name.
7. Nothing that my commands started is blamed on the next command or try, or left running. It's left
   running only in these cases:
   - The audit is ended at once: by SIGKILL, a second Ctrl-C, or a fatal signal other than SIGINT,
     SIGTERM, SIGHUP and SIGQUIT.
   - Five seconds of SIGKILL don't end it, as when it's another user's. The exit code is then 2.
   - An outside service started it for the command.
8. The audit never exits with 0 while its report lists a package as undeclared or unsure. But an unsure
   use never makes a package undeclared, and never gives exit code 1.
9. Two names are one package only if they're the same once dpkg's colon and a listed architecture are
   dropped.
10. No package is excused as implied unless a true chain leads to it, with no link that leaves a choice.
11. With `--retries N`, no command runs more than N + 1 times, or again after it has succeeded.
12. A changing title hides neither a process's files nor its children. The exception is a title that's
    replaced before the first sample, which keeps a script or a hidden program from being recognized.
13. A script never changes sides because a file that it holds shares its name. One of mine that's started
    by its `#!` line never passes as the harness because of its name, or of that line's options.

## Other rules
### Names and the declared list
- Colons are read in the same way in the table, the declared list and `--package`. One at a name's end is
  dropped first. Then, if just one is left and one of these architectures follows it, both are dropped:
  any, all, native, alpha, amd64, arm64, armel, armhf, hppa, i386, ia64, loong64, m68k, mips, mips64el,
  mipsel, powerpc, ppc64, ppc64el, riscv64, s390x, sh4, sparc64, x32.
- A name that starts with a colon is refused. So are versions and choices in the table and `--package`.
- A `Depends:` label in the declared list is a package's name, `Depends`. So give just the field's value.
- A name may have one version. Spaces may come before its `<`, `=` or `>`, and it may hold anything but
  parentheses. Names that `|` joins are a choice even if they're the same name.

### The database and providers
- In the database, a field's name may be in any case, and a line of spaces is blank. A dependency field
  is read just as the declared list is, comments and all, and every name in Provides is provided.
- A stanza is checked even if it isn't installed. It's refused unless it has exactly one Package, with
  one name, since two may be stanzas that ran together. Its other fields may be repeated. It then has
  all of their dependencies, and counts only if each Status ends in `installed`.
- A package that `--package` names has to be in the database only if `--declared` is left out.
- A provider's use is a use of the declared name, but not of that name's files. So it doesn't start a
  chain at a side of a choice that it provides. A chain may pass through a side that wasn't used.

### Which files count, and who owns them
- Only regular files count. Folders, pipes, devices, /proc and /sys don't.
- A dependency's own dependencies count, unless `--database` shows that they're implied. So does the C
  library, and so does what an interpreter loads as it starts, such as Python's .pth files.
- A table with no installed file at all is refused.
- A package that ships only a symbolic link to a file owns it just if nothing else does.
- A file that dpkg diverted belongs to the packages that it was diverted from. They and the diverter
  all own the first path.
- A row owns whatever file is in its place, even one that a command installs or replaces. It owns a
  hard link only if it led to that file both at the audit's start and during the use. A file that's moved
  while it's in use is another file at its new path, and may be in no package there.
- A file has each owner whose row led to it during a use in that try. The harness's uses add no owner to
  the software's. A file with none gets that of a row which led to it when last checked, and now leads
  nowhere.
- When a process is first seen with a file, the rows that are checked are those known to lead to it,
  those of its name (or of its name up to a dot), and links that ended at its name at the start. Each
  round of samples also checks the next 8 rows, and the next 8 of those that were missing at the start.

### Naming the software and the harness
- Among `--software` and `--harness` paths the closest one decides, and the harness wins a tie. They
  have to exist at the start.
- The software's own files are never reported, but a declared package that owns one is observed by its
  use.

### Recognizing a script
- A script that wasn't started by its `#!` line is recognized if it's the first operand of a common
  interpreter with only the options that src/interpreters.stet lists.
- An executable script is taken to be started by its `#!` line if the arguments before it are those that
  the line gives, even if the harness typed them. They may be just the line's last words, as after
  `nice`, or come from a shim that keeps the interpreter's name. An interpreter that's a script is
  running too, and the process is the software if either is.
- A script that has a relative path, and that no shell holds open, is looked for from its folder and
  from PWD when it's first seen. It isn't recognized if they give different files, and may be mistaken
  for another if it has already moved.
- If the software is a script with no `#!` line and has a command of its own, /bin/sh is its
  interpreter.

### What the harness passes to the software
- A redirection is looked for in each command, and in the line or the script (up to 100 kB) of each
  shell that's seen in the harness. Its path has to be written out, so `tool < $WORDS` in bash is unsure.
  The path starts from any folder where that shell was seen. The software is matched by its file's name.
- Any other descriptor that the harness leaves open is the harness's while it keeps its number. If the
  software has that file at another number, or an orphan has it, it's unsure.
- An orphan's stream is unsure unless the software was seen with it, or a line redirects it there.
- A shell script that the harness starts is treated as newly seen, as to its open files, until a sample
  finds it asleep. On a kernel that keeps no scheduler counts, that's never.
- A module in PERL5OPT, RUBYOPT or NODE_OPTIONS is the harness's if it was there when the software was
  first seen or, in a command of its own, when the audit was started. It puts in doubt what that
  interpreter loads or opens, however late the software starts it, and what that one's children do, as
  it would on the command line. A module that the software adds is its own. Perl loads none in taint mode.

### Running and stopping commands
- Commands have no terminal.
- Processes that a try leaves running are watched for one more second. Then, as at `--timeout`, they get
  SIGTERM, and SIGKILL two seconds later. SIGTERM goes to the group of a command that's still running,
  and to any other process once it has lost its parent. Nothing else is cleaned up or waited for before
  the next try.
- A shell that becomes the audit may leave it children, as bash does for `> >(tee report)`. Those,
  and all else in their sessions or the audit's, are neither watched nor stopped.
- SIGINT, SIGTERM, SIGHUP and SIGQUIT stop the command and its processes, and there's no report.
- Any SIGCONT is taken for a suspension, and nothing else is. It marks a command if it comes while that
  command, or what it left running, is being watched. What was seen still counts. At any other time,
  as while the inputs are read or processes are being stopped, it changes nothing.

### The report
- A file that the software uses and no package owns is listed, but doesn't change the exit code. It's
  left out if it's gone by the end of its command's last try.
- Each try gives its own witnesses, so `--all` may list a file once for each.
- A witness shows at most 32 of its process's arguments, and 256 bytes of each. `...` marks a cut.
- The declared sections list the declared names, and not their providers. "Seen only in the harness"
  lists the owners of files, but not a declared one whose provider the software may have used.
- A command is said to have left processes running if any of its tries did.
- The last line gives one reason for exit code 3: an unsure package, or else a suspension, or else a
  command that failed or couldn't be watched.
