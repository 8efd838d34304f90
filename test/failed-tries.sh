#!/bin/sh
# A try's failure is forgiven, but not what it used, what it hid or what it left running.
set -eu
. "$(dirname "$0")/fixture.sh"

# Audits a command whose first try runs $2 and fails, and whose second runs $3. Checks for exit code $1.
audit_two_tries() {
  rm -f tried
  audit "$1" --retries 1 "if [ -e tried ]; then $3; else : > tried; $2; false; fi"
  expect_line 'samples in 2 tries$'
}

audit_two_tries 1 'build/tool pause open usr/share/words pause' 'build/tool pause'
expect_section Undeclared words
audit_two_tries 3 'LD_PRELOAD=lib/libz.so build/tool pause' 'build/tool pause'
expect_section Unsure zlib
echo words > declared
audit_two_tries 0 'build/tool pause open usr/share/words pause' 'build/tool pause'
expect_section 'Declared and observed' words
: > declared

# Each try gives its own witness.
flaky='build/tool pause open usr/share/words pause; [ -e tried ] || { : > tried; false; }'
witness="    file:    $here/usr/share/words (opened)
    process: PID build/tool pause open usr/share/words pause
    command: $flaky"
rm tried
audit 1 --retries 1 "$flaky"
expect_section_text Undeclared <<END
  words
$witness
    and 1 more, which --all lists
END
rm tried
audit 1 --retries 1 --all "$flaky"
expect_section_text Undeclared <<END
  words
$witness

$witness
END
[ "$(grep '^    process: ' out | sort -u | wc -l)" = 2 ] || die "the witnesses have the same pid"

# Each try starts in the harness.
audit_two_tries 0 'build/tool pause' 'usr/bin/runner open usr/share/words pause; build/tool pause'

# The next try can't take away a file's owner, but it can clean up a temporary file.
ln usr/share/words hard
audit_two_tries 1 'build/tool pause open hard pause' 'rm usr/share/words; build/tool pause'
expect_section Undeclared words
mv hard usr/share/words
touch local scratch
audit_two_tries 0 'build/tool pause open local open scratch pause' 'rm scratch; build/tool pause'
expect_line "^  $here/local$"
if grep -qx "  $here/scratch" out; then die "listed a file that's gone"; fi

# The try that succeeds has to show the software, and no other does.
audit_two_tries 0 true 'build/tool pause'
audit_two_tries 3 'build/tool pause' true
expect_line 'incomplete: no sample saw the software running in the try that succeeded$'

audit_two_tries 3 'build/tool pause; kill -STOP $PPID; kill -CONT $PPID' 'build/tool pause'
expect_line 'incomplete: the audit was suspended while it ran'

# What a try leaves running is stopped before the next, even if it ignores SIGTERM.
audit_two_tries 0 'trap "" TERM; sleep 60 & echo $! > pid' '! kill -0 $(cat pid) && build/tool pause'
expect_line 'it left processes running'

# An audit that's told to stop makes no more tries, even if it was already stopping a try's processes.
write_script lingering 'trap "kill -TERM $1; exit" TERM' 'for _ in $(seq 200); do sleep 0.1; done'
for ending in 'kill -TERM $PPID; sleep 60' './lingering $PPID & false'; do
  rm -f log
  audit 143 --retries 5 "echo run >> log; $ending"
  [ "$(cat log)" = run ] || die "$ending: the command was run again"
  [ ! -s out ] || die "$ending: an interrupted audit gave a verdict"
done
