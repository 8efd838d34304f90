#!/bin/sh
# --software, --package and --harness say which files are the software.
set -eu
. "$(dirname "$0")/fixture.sh"

# An installed package can be the software.
audit 1 --package helper 'PATH=usr/bin helper pause open usr/share/words pause'
expect_section Undeclared words

# A declared package is observed even if its file is named as the software.
echo runner > declared
audit 0 --software usr/bin/runner 'usr/bin/runner pause'
expect_section 'Declared and observed' runner
: > declared

# The harness wins a tie.
audit 3 --harness build 'build/tool pause open usr/share/words pause'
expect_section 'Seen only in the harness' words
expect_line '^    incomplete: no sample saw the software running$'
expect_last_line "Inconclusive: a command failed or couldn't be watched."
