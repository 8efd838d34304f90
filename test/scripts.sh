#!/bin/sh
# Finds which script a process is running.
set -eu
. "$(dirname "$0")/fixture.sh"

# These start a script as `make -C` does, with a PWD that's out of date.
mkdir tests
write_script build/job 'sleep 0.1' "$here/usr/bin/helper pause" true
write_script tests/job 'cd ../build' '../usr/bin/runner pause' '../usr/bin/runner pause' './tool pause'
audit 0 "cd tests; env PWD=$here ./job"

write_script job true
run_audit "build/tool pause; cd build; env PWD=$here ./job"
expect_no_pass helper

# Wherever a script goes, and whatever PWD says, it and its subshells stay on their side.
for home in build tests; do
  for visited in build tests .; do
    write_script $home/job "cd $here/$visited" "($here/usr/bin/helper pause; true)" true
    for stale in build tests usr; do
      run_audit --harness tests/job "cd $home; env PWD=$here/$stale ./job"
      if [ $home = build ]; then
        expect_no_pass helper
      else
        expect_section 'Seen only in the harness' helper
      fi
    done
  done
done

# An interpreter's options don't hide its script.
run_audit 'build/tool pause; sh -o errexit build/job'
expect_no_pass helper
