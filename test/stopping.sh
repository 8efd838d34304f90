#!/bin/sh
# However a command ends, it leaves nothing running, not even a daemon that ignores SIGTERM.
set -eu
. "$(dirname "$0")/fixture.sh"

write_script stubborn 'trap "" TERM' 'echo $$ > pid.new' 'mv pid.new pid' 'exec sleep 60'
command='build/tool daemonize run ./stubborn; build/tool pause; sleep 60'

expect_stopped() {
  [ -s pid ] || die "the daemon never started"
  if kill -0 "$(cat pid)" 2> /dev/null; then die "the daemon is still running"; fi
  rm pid
}

audit 3 --timeout 2s "$command"
expect_line 'incomplete: it ran out of time'
expect_stopped

exec_audit "$command" 'touch next' > out 2> err &
wait_for pid
kill -TERM $!
code=0
wait $! || code=$?
[ $code = 143 ] || die "expected to end by SIGTERM, but got $code"
expect_stopped
[ ! -s out ] || die "an interrupted run gave a verdict"
[ ! -e next ] || die "the next command was started"

# What a command leaves running is stopped before the next one, even if it ignores SIGTERM.
audit 0 'build/tool pause; trap "" TERM; sleep 60 & echo $! > pid' 'build/tool pause; ! kill -0 $(cat pid)'
expect_line 'it left processes running'
