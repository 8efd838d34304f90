#!/bin/sh
# A process that's stopped gets one SIGTERM, and time to clean up.
set -eu
. "$(dirname "$0")/fixture.sh"

wrapper=./signalable
write_script build/tidy 'trap "echo told >> log" TERM' ': > ready' \
  'for _ in $(seq 200); do [ -e log ] || sleep 0.1; done' 'sleep 0.3' 'echo cleaned >> log'

expect_cleaned() {
  touch log
  [ "$(xargs < log)" = 'told cleaned' ] || die "$1: its log says '$(xargs < log)'"
  rm log ready
}

# Sends the audit of the command $2 the signal $1.
interrupt() {
  (wait_for ready; kill "-$1" "$(cat audit.pid)") &
  run_audit "$2"
  [ $code != 0 ] || die "$1 didn't end the audit"
  wait $!
}

audit 3 --timeout 1s 'build/tidy; true'
expect_cleaned 'a timeout'
interrupt QUIT 'build/tidy; true'
expect_cleaned SIGQUIT

for command in build/tidy 'build/tidy | cat' '(build/tidy &); sleep 20' 'setsid -w build/tidy; true'; do
  for signal in INT TERM HUP QUIT; do
    interrupt $signal "$command"
    expect_cleaned "SIG$signal to $command"
  done
done
