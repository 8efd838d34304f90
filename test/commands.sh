#!/bin/sh
# A command is kept apart from the audit's own streams, and the report says how it ended.
set -eu
. "$(dirname "$0")/fixture.sh"

# A command's output stays out of the report, and its failure isn't a clean result.
audit 3 'build/tool pause; echo noise; exit 4'
expect_line 'incomplete: it failed with exit code 4'
grep -qx noise err
if grep -qx noise out; then die "a command wrote in the report"; fi
audit 3 'build/tool pause; kill 0'
expect_line 'incomplete: it was killed by signal 15'
audit 3 'usr/bin/runner pause'
expect_line 'incomplete: no sample saw the software running'

# It gets no input.
echo hello > input
audit 0 'build/tool pause; ! read line' < input
