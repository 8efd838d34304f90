#!/bin/sh
# Commands may install, replace and remove the files in the table, as `make install` does.
set -eu
. "$(dirname "$0")/fixture.sh"

audit 1 'cp usr/share/words new; mv new usr/share/words; build/tool pause open usr/share/words pause'
expect_section Undeclared words

# A disk may give a removed file's inode to the next new one. A rename does that every time.
audit 0 'mv usr/share/fixture scratch; echo new > scratch; build/tool pause open scratch pause'

# The same goes for the package that's the software.
audit 1 --package helper 'mv usr/bin/helper checker; cp checker usr/bin/helper
  ./checker pause open usr/share/table pause; usr/bin/helper pause open usr/share/words pause'
expect_section Undeclared words

# After any change, a file has the owner of its place, and of the hard links that it still has.
for case in ':|words|words' 'mv usr/share/words old; cp old usr/share/words|words|' \
  'mv usr/share/words old; mv old usr/share/words|words|words' 'echo new > usr/share/words|words|words'; do
  IFS='|' read -r change by_place by_link <<END
$case
END
  for used in "usr/share/words:$by_place" "hard:$by_link" "soft:$by_place"; do
    rm -f hard soft old
    ln usr/share/words hard
    ln -s usr/share/words soft
    run_audit "$change" "build/tool open ${used%:*} pause"
    expect_section Undeclared "${used#*:}"
  done
done

# That holds for a file which is only there for a while, and for the software by a hard link.
audit 1 'build/tool run "touch usr/share/fixture" open usr/share/fixture pause run "rm usr/share/fixture"'
expect_section Undeclared fixture
ln usr/bin/helper linked-helper
audit 1 --package helper './linked-helper pause open usr/share/words pause; true'
expect_section Undeclared words
audit 1 'build/tool load lib/libz.so pause run "rm usr/lib/libz.so.1"'
expect_section Undeclared zlib
