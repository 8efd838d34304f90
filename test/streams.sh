#!/bin/sh
# Tells the harness's redirections from the software's own.
set -eu
. "$(dirname "$0")/fixture.sh"

# The sleep inherits the input, and has usually started before the script is first seen.
write_script build/quiet 'sleep 0.3' true
for _ in $(seq 20); do
  audit 0 'build/quiet < usr/share/words'
  expect_section 'Seen only in the harness' words
  expect_launcher_warning
done

# An orphan inherits it too.
write_script build/detach 'sleep 0.3' 'setsid -f sleep 0.3'
audit 0 'build/detach < usr/share/words'
expect_section 'Seen only in the harness' words

# What a script redirects for itself isn't the harness's, even on its first line.
write_script build/own 'sleep 0.3 < usr/share/words' true
for _ in $(seq 20); do
  run_audit 'usr/bin/runner run build/own'
  expect_no_pass words
done

# Nor is a stream that the software replaces for good before it's first seen.
write_script build/own 'exec < usr/share/words' 'sleep 0.3' true
for software in build/own 'build/tool reopen usr/share/words pause'; do
  for _ in $(seq 10); do
    run_audit "usr/bin/runner run '$software'"
    expect_no_pass words
  done
done

echo words > declared
for _ in $(seq 10); do
  audit 0 'usr/bin/runner run build/own'
  expect_section 'Declared, but not observed' ''
done
: > declared

# A subshell makes these just before its exec, so only the harness's line or script shows them.
write_script check 'build/quiet < usr/share/words | cat'
for command in ./check "sh -c 'build/quiet < usr/share/words | cat'"; do
  for _ in $(seq 5); do
    audit 0 "$command"
    expect_section 'Seen only in the harness' words
  done
done

# A busy script moves the harness's input away and back in the middle of a sample.
write_script build/busy 'i=0' 'while [ $((i += 1)) -lt 3000 ]; do read x < /dev/null; done' 'sleep 0.3' true
for _ in $(seq 20); do
  audit 0 'build/busy < usr/share/words'
  expect_section 'Seen only in the harness' words
done

# The line may name the software by a link.
ln -s quiet build/alias
audit 0 'build/alias < usr/share/words | cat'
ln -s build/alias far-alias
ln -s build/tool tool-alias
for software in ./far-alias 'sh far-alias' 'env PATH=".:$PATH" far-alias' './tool-alias pause'; do
  audit 0 "$software < usr/share/words | cat"
  expect_section 'Seen only in the harness' words
done
