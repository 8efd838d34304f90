# Notes

## Open questions
- **How is the harness told from the software?** The spec doesn't say. Here the maintainer names the
  software. Whatever runs one of its programs, or is started by that, is the software, and all else
  is the harness. Where samples can't settle it, the use is shown as unsure.
- **Who redirected a stream?** Samples don't show it, and a false pass is worse than a doubt. So a
  file that's on a stream when the software is first seen is the harness's only on the signs that
  README.md gives. The price is that a redirection which leaves no sign, such as `tool < $WORDS` in
  bash, is unsure until that file is named with `--harness`.
- **May rules 2, 3 and 10 fail where samples can't tell?** They do in these cases. To doubt them
  would doubt every program of the harness, every stand-in or every redirection.
  - A launcher that hands over unseen leaves its process in the harness (3 and 10), and a stand-in
    that does so leaves its process in the software (2).
  - A file or a child that the software leaves to a stand-in is the harness's, unless a sample saw it
    with the software first (3 and 10). So is an orphan that a subreaper in the harness adopts.
  - The software's own use of a file passes as the harness's if the harness also redirected that file
    to it. So does one that it puts on a stream before it's first seen, if there's a sign that the
    harness might have (3 and 10).
  - A script that has a relative path, and that no shell holds open, is looked for from its folder and
    from PWD when it's first seen. It's missed if they give different files (3 and 10), and may be
    mistaken if it has already moved (2).
  - A file whose name is removed before a sample sees it is missed, even if it's still open (3 and 10).
- **Should software that's loaded into another program be recognized?** A script that's sourced, a
  module that's imported or run by `python -m`, and a jar are taken for the harness. That gives exit
  code 3, unless another process of that command showed the software, and then it may pass (3 and 10).
  The alternative is to doubt each process that opens one of the software's files, even a linter.
- **Should `--software` and `--harness` follow links?** They name places. So a hard link from elsewhere
  to a named file isn't named, nor is the target of a symbolic link in a named folder, and a packaged
  file that's hard-linked into the software's folder is the software's own. To go by identity would
  make every program of busybox the harness once one of them is.
- **Should any hidden process make a run inconclusive?** One that the harness starts does so only if a
  file of the software has its name. So `sudo` or `ssh-agent` in the tests doesn't, but nor does hidden
  software that's started under another name (6).
- **What if the audit is killed?**
  SIGKILL, or any fatal signal that isn't listed below, leaves the command's descendants running (7).
- **Do a dependency's own dependencies count?** They do, since the inputs don't say what other
  packages depend on. So does the C library, and so does what an interpreter loads as it starts, such
  as Python's .pth files. The witness names the process, which shows who used it.

## Rules that must always hold
Rules 2, 3, 6, 7 and 10 are known to fall short in the cases that are listed above.
1. Every undeclared package comes with a process, a file and the command that exposed it.
2. Files that only my harness uses never count against my package.
3. If my software was seen to use a package that I didn't declare, I'm told.
4. A file has the same owner by whichever link it's reached.
5. A dependency that wasn't observed is never called unnecessary.
6. A run that saw too little never passes for a clean one.
7. Nothing that my commands started is left running, or blamed on the next command.
8. The audit never exits with 0 while its report lists a package as undeclared or unsure.
9. An unsure use never makes a package undeclared, and never gives exit code 1.
10. A declared package is called not observed only if no sample showed a use of it that was, or may
    have been, the software's.
11. An audit that was suspended while it watched a command never exits with 0.
12. Two names are one package only if they're the same once dpkg's colon and a listed architecture are
    dropped.

## Other rules
- A file with several owners is covered if any one is declared. Otherwise all of them are reported.
- A package that ships only a symbolic link to a file owns it just if nothing else does.
- A file that dpkg diverted belongs to the packages that it was diverted from. They and the diverter
  all own the first path.
- Only regular files count. Folders, pipes, devices, /proc and /sys don't.
- A row owns whatever file is in its place, even one that a command installs or replaces. It owns a
  hard link only if it has had that file from the audit's start to the command's end.
- A table with no installed file at all is refused.
- A file that the software uses and no package owns is listed, but doesn't change the exit code. It's
  left out if it's gone by the end of its command.
- A witness shows at most 32 of its process's arguments, and 256 bytes of each. `...` marks a cut.
- The last line gives one reason for exit code 3: an unsure package, or else a suspension, or else a
  command that failed or couldn't be watched.
- Any SIGCONT is taken for a suspension, and nothing else is. It marks a command if it comes while that
  command, or what it left running, is being watched. What was seen still counts. At any other time,
  as while the inputs are read or processes are being stopped, it changes nothing.
- Colons are part of a name, in the table, the declared list and `--package`. But one at its end is
  dpkg's, and is dropped. Then, if just one is left and one of these follows it, both are dropped: any,
  all, native, alpha, amd64, arm64, armel, armhf, hppa, i386, ia64, loong64, m68k, mips, mips64el,
  mipsel, powerpc, ppc64, ppc64el, riscv64, s390x, sh4, sparc64, x32.
- A name that starts with a colon is refused, and so are versions and alternatives.
- Among `--software` and `--harness` paths the closest one decides, and the harness wins a tie. They
  have to exist at the start. The software's own files are never reported, but a declared package
  that owns one is observed by its use.
- A redirection is looked for in each command, and in the line or the script (up to 100 kB) of each
  shell that's seen in the harness. Its path has to be written out, and starts from any folder where
  that shell was seen. The software is matched by its file's name.
- Any other descriptor that the harness leaves open is the harness's while it keeps its number. If the
  software has that file at another number, or an orphan has it, it's unsure.
- An orphan's stream is unsure unless the software was seen with it, or a line redirects it there.
- A shell script that the harness starts is treated as newly seen, as to its open files, until a sample
  finds it asleep. On a kernel that keeps no scheduler counts, that's never.
- A script is recognized if it was started by its `#!` line, or is the first operand of a common
  interpreter with only the options that src/scripts.stet lists. One that's given as /dev/stdin or
  /dev/fd/N isn't.
- If the software is a script with no `#!` line and has a command of its own, /bin/sh is its
  interpreter.
- Processes that a command leaves running are watched for one more second. Then, as at `--timeout`,
  they get SIGTERM, and SIGKILL two seconds later. SIGTERM goes to the group of a command that's still
  running, and to any other process once it has lost its parent.
- A shell that becomes the audit may leave it children, as bash does for `> >(tee report)`. Those,
  and all else in their sessions or the audit's, are neither watched nor stopped.
- SIGINT, SIGTERM, SIGHUP and SIGQUIT stop the command and its processes, and there's no report.
- Commands have no terminal. Work that they hand to an outside service isn't seen, and paths in a
  container's own mounts aren't translated.
