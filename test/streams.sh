#!/bin/sh
# Tells the harness's redirections from the software's own.
set -eu
. "$(dirname "$0")/fixture.sh"

# The sleep inherits the input, and has usually started before the script is first seen.
write_script build/quiet 'sleep 0.3' true
for _ in $(seq 20); do
  audit 0 'build/quiet < usr/share/words'
  expect_section 'Seen only in the harness' words
  expect_launcher_warning
done

# An orphan inherits it too.
write_script build/detach 'sleep 0.3' 'setsid -f sleep 0.3'
audit 0 'build/detach < usr/share/words'
expect_section 'Seen only in the harness' words

# What a script redirects for itself isn't the harness's, even on its first line.
write_script build/own 'sleep 0.3 < usr/share/words' true
for _ in $(seq 20); do
  run_audit 'usr/bin/runner run build/own'
  expect_no_pass words
done
