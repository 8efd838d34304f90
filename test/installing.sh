#!/bin/sh
# Commands may install, replace and remove the files in the table, as `make install` does.
set -eu
. "$(dirname "$0")/fixture.sh"

audit 1 'cp usr/share/words new; mv new usr/share/words; build/tool pause open usr/share/words pause'
expect_section Undeclared words

# A disk may give a removed file's inode to the next new one. A rename does that every time.
audit 0 'mv usr/share/fixture scratch; echo new > scratch; build/tool pause open scratch pause'

# The same goes for the package that's the software.
audit 1 --package helper 'mv usr/bin/helper checker; cp checker usr/bin/helper
  ./checker pause open usr/share/table pause; usr/bin/helper pause open usr/share/words pause'
expect_section Undeclared words
