#!/bin/sh
# Each file is put down to the packages that own it, or else is listed as in no package.
set -eu
. "$(dirname "$0")/fixture.sh"

# A hard link has its file's owner, even if it's gone by the end.
ln usr/share/words alias
audit 1 'build/tool open alias pause run "rm alias"'
expect_section Undeclared words

# A file in no package is listed, unless it's temporary. Folders and pipes aren't files.
mkfifo pipe
touch local scratch
audit 0 'build/tool open pipe open usr/share open local open scratch pause run "rm scratch"'
expect_line "^  $here/local$"
if grep -qE "^  $here/(pipe|scratch|err|usr)" out; then die "listed what isn't a dependency"; fi

# A file that's moved while it's in use is in no package at its new path.
use='build/tool pause open usr/share/words pause'
audit 1 "$use run 'mv usr/share/words moved' pause"
expect_section Undeclared words
section 'Used, but in no package' | grep -qx "  $here/moved" || die "the new path isn't listed"
mv moved usr/share/words

# A file that dpkg has moved aside still belongs to its package.
echo data > usr/share/words.old
cat >> owners <<END
diversion by words from: $here/usr/share/words
diversion by words to: $here/usr/share/words.old
words, old-words: $here/usr/share/words
END
audit 1 'build/tool open usr/share/words.old pause'
expect_section Undeclared old-words

# Each owner of a shared file is reported, and its witness names them all.
echo "words, dict: $here/usr/share/words" > owners
witness="    file:    $here/usr/share/words (opened)
    process: PID $use
    command: $use
    owners:  words, dict"
audit 1 "$use"
expect_section_text Undeclared <<END
  dict
$witness
  words
$witness
END
