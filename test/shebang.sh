#!/bin/sh
# A script that's started by its #! line is the software, and a program that reads it isn't.
set -eu
. "$(dirname "$0")/fixture.sh"
need /usr/bin/mawk /usr/bin/perl /bin/bash

mkdir tests
expect_recognized() {
  for interval in 100us 10ms; do
    run_audit --harness tests --interval $interval "build/tool pause; $1; true"
    expect_no_pass helper
  done
}

write_program build/sync '#!/usr/bin/env -S perl -l' 'system("usr/bin/helper pause");'
expect_recognized build/sync
write_program build/sync '#!/usr/bin/env -S mawk -f' 'BEGIN { system("usr/bin/helper pause") }'
expect_recognized build/sync

echo 'END { system("usr/bin/helper pause") }' > tests/lint
audit 0 --harness tests 'build/tool pause; mawk -f tests/lint build/sync; true'
expect_section 'Seen only in the harness' helper
