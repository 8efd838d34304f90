#!/bin/sh
# An audit that's suspended while it watches a command doesn't pass. The commands send the signals
# themselves, so that each comes at the same step on a busy machine.
set -eu
. "$(dirname "$0")/fixture.sh"

# SIGTSTP does nothing in an orphaned process group, so `timeout` gives the audit one of its own.
wrapper='timeout 60 ./signalable'

write_script suspend 'kill "-$1" "$(cat audit.pid)"' \
  'while grep -q "^State:.[^T]" "/proc/$(cat audit.pid)/status"; do sleep 0.01; done'
write_script resume 'kill -CONT "$(cat audit.pid)"'
write_script build/quiet 'sleep 0.1' true

# Checks all the commands that are marked as suspended.
expect_suspended() {
  marked=$(section Commands | awk '/^  [^ ]/ { line = substr($0, 3) } /was suspended/ { print line }')
  [ "$marked" = "$1" ] || die "expected '$1' to be marked as suspended, but got '$marked'"
}

# The helper runs unseen. The other commands aren't marked.
write_script build/late './suspend TSTP' 'usr/bin/helper pause' ./resume true
audit 3 build/quiet build/late build/quiet
expect_section Undeclared ''
expect_section Commands 'build/quiet build/late build/quiet'
expect_suspended build/late
reason='Inconclusive: the audit was suspended while it watched a command.'
expect_last_line "$reason"

# The command has ended by the time that the audit is resumed.
write_script build/late './suspend STOP' 'usr/bin/helper pause' '(sleep 0.3; ./resume) &'
audit 3 build/late
expect_suspended build/late

# What was seen still counts.
write_script build/late 'usr/bin/helper pause' './suspend STOP' ./resume true
audit 1 build/late
expect_section Undeclared helper
expect_suspended build/late

# It's noticed by either signal, whatever is running, and whether or not a sample follows.
for signal in TSTP STOP; do
  write_script blind "./suspend $signal" 'usr/bin/helper pause' ./resume
  cp blind build/blind
  for command in build/blind 'build/blind; build/blind' './blind; build/tool pause' \
    'build/tool pause; ./blind' 'build/tool pause daemonize run "sleep 0.1; ./blind"' \
    "build/tool pause daemonize run 'sleep 0.1; ./suspend $signal; sleep 1.2; ./resume'"; do
    audit 3 "$command" build/quiet
    expect_suspended "$command"
  done
done

# Whatever the audit is in the middle of, a long suspension still ends in a report.
write_script build/late 'sleep 0.02' 'kill -STOP $PPID' ': > "stopped.$PPID"'
audits=
for number in $(seq 40); do
  (wrapper=; exec_audit --interval 0s build/late) > report.$number 2>&1 &
  audits="$audits $!"
  wait_for stopped.$!
done
sleep 1.2
kill -CONT $audits
wait
tail -qn 1 report.* | sort -u > out
[ "$(cat out)" = "$reason" ] || die "a long suspension ended in another way"

# Nothing is watched while what a command left is being stopped, so that marks no command.
write_script build/lingering 'trap "./suspend STOP; ./resume; touch resumed; exit" TERM' \
  'for _ in $(seq 200); do sleep 0.1; done'
write_script build/late 'build/lingering &' 'build/tool pause'
audit 0 build/late build/quiet
expect_suspended ''
wait_for resumed

# A suspension while the inputs are read changes nothing. The pipe opens once the audit reads it.
mv owners rows
mkfifo owners
(./suspend STOP; ./resume; cat rows) > owners &
audit 0 build/quiet
expect_suspended ''
wait $!
mv rows owners

# A long pause between samples is no suspension.
echo helper > declared
write_script build/late 'sleep 1' 'usr/bin/helper pause' 'sleep 1' true
audit 0 --interval 1500ms build/late
expect_suspended ''
