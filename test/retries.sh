#!/bin/sh
# With --retries, a command that fails is run again.
set -eu
. "$(dirname "$0")/fixture.sh"

echo data > usr/web
echo "web $here/usr/web" >> owners
echo web > declared

# `build/flaky NAME PLAN...` counts its runs in build/NAME, and ends each as the plan's next word says.
write_script build/flaky 'echo run >> "build/$1"' 'shift "$(wc -l < "build/$1")"' \
  'sleep 0.2 3< usr/web' 'case $1 in kill) kill -KILL $$ ;; hang) sleep 60 ;; esac' 'exit "$1"'

fresh_audit() {
  rm -f build/a build/b log
  audit "$@"
}

expect_runs() { [ "$(wc -l < build/a)" = "$1" ] || die "expected $1 runs, but got $(wc -l < build/a)"; }

expect_log() { [ "$(xargs < log)" = "$1" ] || die "expected the log '$1', but got '$(xargs < log)'"; }

# Checks all the lines under Commands, with N for each number of samples.
expect_commands() {
  section Commands | sed -E 's/^ +//; s/^[0-9,]+ samples?/N samples/' > commands
  printf '%s\n' "$@" | diff - commands || die "the commands aren't listed as expected"
}

for retries in 2 100; do
  fresh_audit 0 --retries $retries 'build/flaky a 1 1 0'
  expect_runs 3
  expect_section 'Declared and observed' web
  expect_commands 'build/flaky a 1 1 0' 'N samples in 3 tries'
done

fresh_audit 3 --retries 1 'build/flaky a 4 5 0'
expect_runs 2
expect_commands 'build/flaky a 4 5 0' 'N samples in 2 tries' 'incomplete: it failed with exit code 5'

# A single try isn't spoken of.
for option in '--retries 0' ''; do
  fresh_audit 3 $option 'build/flaky a 1 0'
  expect_runs 1
  expect_commands 'build/flaky a 1 0' 'N samples' 'incomplete: it failed with exit code 1'
done
fresh_audit 0 --retries 3 'build/flaky a 0 1'
expect_runs 1
expect_commands 'build/flaky a 0 1' 'N samples'

# Each command has its own retries, which come before the next command.
fresh_audit 0 --retries 1 'echo a >> log; build/flaky a 1 0' 'echo b >> log; build/flaky b 1 0'
expect_log 'a a b b'
fresh_audit 3 --retries 1 'echo a >> log; build/flaky a 1 1 0' 'echo b >> log; build/flaky b 1 0'
expect_log 'a a b b'

# Each try has its own time.
fresh_audit 0 --retries 2 --timeout 1s 'build/flaky a hang kill 0'
expect_commands 'build/flaky a hang kill 0' 'N samples in 3 tries'
fresh_audit 3 --retries 1 --timeout 1s 'build/flaky a hang kill 0'
expect_commands 'build/flaky a hang kill 0' 'N samples in 2 tries' \
  'incomplete: it was killed by signal 9'

# Only a failure brings a retry.
fresh_audit 3 --retries 2 'echo a >> log'
expect_log a
expect_commands 'echo a >> log' 'N samples' 'incomplete: no sample saw the software running'

# The most tries that there can be.
fresh_audit 3 --retries 100 'echo run >> build/a; false'
expect_runs 101
expect_line 'samples in 101 tries$'

: > declared
fresh_audit 1 --retries 2 'build/flaky a 1 0'
expect_runs 2
expect_section Undeclared web

for retries in -1 101 1.5 many; do
  audit 2 --retries $retries 'touch ran'
  [ ! -e ran ] || die "--retries $retries ran a command"
done
