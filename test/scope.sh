#!/bin/sh
# --software, --package and --harness say which files are the software.
set -eu
. "$(dirname "$0")/fixture.sh"

# The harness wins a tie.
audit 3 --harness build 'build/tool pause open usr/share/words pause'
expect_section 'Seen only in the harness' words
expect_line '^    incomplete: no sample saw the software running$'
expect_last_line "Inconclusive: a command failed or couldn't be watched."
