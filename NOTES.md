# Notes

## Open questions
- **How is the harness told from the software?** The spec doesn't say. Here the maintainer names the
  software. Whatever runs one of its programs, or is started by that, is the software, and all else
  is the harness. Where samples can't settle it, the use is shown as unsure and doesn't count.
- **Do a dependency's own dependencies count?** They do, since the inputs don't say what other
  packages depend on. So does the C library. The witness names the process, which shows who used it.

## Rules that must always hold
1. Every undeclared package comes with a process, a file and the command that exposed it.
2. Files that only my harness uses never count against my package.
3. If my software was seen to use a package that I didn't declare, I'm told.
4. A file has the same owner by whichever link it's reached.
5. A dependency that wasn't observed is never called unnecessary.
6. A run that saw too little never passes for a clean one.
7. Nothing that my commands started is left running, or blamed on the next command.
