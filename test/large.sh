#!/bin/sh
# A table the size of a full desktop's, and a command with hundreds of processes at once.
set -eu
. "$(dirname "$0")/fixture.sh"

mkdir many
seq 300 | sed 's|^|many/|' | xargs touch
seq 300 | awk -v here="$here" '{ print "p" $1, here "/many/" $1 }' >> owners
seq 500000 | awk -v here="$here" '{ print "absent" $1 % 3000, here "/lib/" $1 }' >> owners

audit 1 'build/tool run '\''for file in many/*; do usr/bin/helper open $file run "sleep 5" & done; wait'\'
expect_section Undeclared "helper $(seq 300 | sed 's/^/p/' | LC_ALL=C sort | xargs)"

# One process is given thousands of files, as a linker is.
mkdir objects
for number in $(seq 2000); do echo data > objects/$number.o; done
audit 0 'build/tool pause $(printf "map %s " objects/*) pause pause pause'
[ "$(wc -c < out)" -lt 2000000 ] || { echo "the report has $(wc -c < out) bytes"; exit 1; }
expect_line "^  $here/objects/2000.o$"
