#!/bin/sh
# Finds which script a process is running.
set -eu
. "$(dirname "$0")/fixture.sh"

# These start a script as `make -C` does, with a PWD that's out of date.
mkdir tests
write_script build/job 'sleep 0.1' "$here/usr/bin/helper pause" true
write_script tests/job 'cd ../build' '../usr/bin/runner pause' '../usr/bin/runner pause' './tool pause'
audit 0 "cd tests; env PWD=$here ./job"

write_script job true
run_audit "build/tool pause; cd build; env PWD=$here ./job"
expect_no_pass helper
