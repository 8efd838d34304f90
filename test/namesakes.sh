#!/bin/sh
# A file that only shares a script's name doesn't change which side that script is on.
set -eu
. "$(dirname "$0")/fixture.sh"
need /bin/bash

mkdir tests lock logs
write_program build/sync '#!/bin/bash' 'work() { usr/bin/helper pause; }; sleep .3; work > /dev/null'
ln -s logs/sync err
audit 1 --harness tests build/sync
expect_section Undeclared helper

write_program tests/tool '#!/bin/bash' 'exec {fd}< build/tool; build/tool pause; usr/bin/helper pause; true'
write_program build/sync '#!/bin/bash' 'exec 200> lock/sync' 'usr/bin/helper pause' true
for interval in 100us 10ms 10ms 10ms; do
  audit 0 --harness tests --interval $interval tests/tool
  expect_section 'Seen only in the harness' helper
  run_audit --harness tests --interval $interval 'build/tool pause; build/sync; true'
  expect_no_pass helper
done

# Here the shell sets the other file aside, just as it keeps its own script.
for shell in /bin/sh /bin/bash; do
  write_program tests/tool "#!$shell" 'work() { usr/bin/helper pause; true; }' \
    'work < /dev/null; (work < /dev/null; true); build/tool pause < /dev/null; true'
  audit 0 --harness tests --interval 10ms 'tests/tool < build/tool'
  expect_section 'Seen only in the harness' helper
done
