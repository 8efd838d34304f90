#!/bin/sh
# Software that a test sources is missed. The report says so, and the way around it works.
set -eu
. "$(dirname "$0")/fixture.sh"

mkdir tests
write_script build/first 'usr/bin/helper pause' true
write_script build/quiet 'sleep 0.3' true
write_script tests/run build/quiet '. build/first'

audit 0 --harness tests tests/run
expect_section 'Seen only in the harness' helper
expect_launcher_warning
section 'Seen only in the harness' | tail -n 1 | grep -q 'sourced or imported is missed.* --software' ||
  die "the warning doesn't speak of sourced software"

audit 1 --harness tests --software tests/run tests/run
expect_section Undeclared helper
