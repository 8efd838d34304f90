#!/bin/sh
# A path in a process's arguments, or in a shell's line, means what it means to that process.
set -eu
. "$(dirname "$0")/fixture.sh"

mkdir tests
write_script build/script 'sleep 0.1' "$here/usr/bin/helper pause" true
run_audit 'build/tool pause; cd tests; ../build/script'
expect_no_pass helper

# This is the script's own input, and not the audit's.
audit 0 'build/tool run "echo sleep 0.3 | sh /dev/stdin"' < usr/share/words
