#!/bin/sh
# A script that hands over at once may be missed. The report says so, and the ways around it work.
set -eu
. "$(dirname "$0")/fixture.sh"

write_script build/launcher 'exec usr/bin/helper pause'
for _ in $(seq 20); do
  audit 1 build/launcher
  expect_section Undeclared helper
done

# The kernel won't run a script that has no #! line, but a shell will.
echo 'exec usr/bin/helper pause' > build/launcher
for _ in $(seq 20); do
  audit 1 build/launcher
  expect_section Undeclared helper
done

# If the shell can't run it either, the software was never seen.
echo '#!/missing' > build/launcher
audit 3 build/launcher
expect_line 'incomplete: no sample saw the software running'

mkdir tests
write_script tests/stand-in 'exec usr/bin/helper open usr/share/words pause'
for _ in $(seq 20); do
  audit 0 --harness tests --harness usr/bin/helper 'build/tool run tests/stand-in'
  expect_section 'Seen only in the harness' 'helper words'
  expect_launcher_warning
done
