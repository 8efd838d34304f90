#!/bin/sh
# A script that hands over at once may be missed. The report says so, and the ways around it work.
set -eu
. "$(dirname "$0")/fixture.sh"

write_script build/launcher 'exec usr/bin/helper pause'
for _ in $(seq 20); do
  audit 1 build/launcher
  expect_section Undeclared helper
done

mkdir tests
write_script tests/stand-in 'exec usr/bin/helper open usr/share/words pause'
for _ in $(seq 20); do
  audit 0 --harness tests --harness usr/bin/helper 'build/tool run tests/stand-in'
  expect_section 'Seen only in the harness' 'helper words'
  expect_launcher_warning
done
