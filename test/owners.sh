#!/bin/sh
# Each file is put down to the packages that own it, or else is listed as in no package.
set -eu
. "$(dirname "$0")/fixture.sh"

use='build/tool pause open usr/share/words pause'

# A file that's moved while it's in use is in no package at its new path.
audit 1 "$use run 'mv usr/share/words moved' pause"
expect_section Undeclared words
section 'Used, but in no package' | grep -qx "  $here/moved" || die "the new path isn't listed"
mv moved usr/share/words

# Each owner of a shared file is reported, and its witness names them all.
echo "words, dict: $here/usr/share/words" > owners
witness="    file:    $here/usr/share/words (opened)
    process: PID $use
    command: $use
    owners:  words, dict"
audit 1 "$use"
expect_section_text Undeclared <<END
  dict
$witness
  words
$witness
END
