#!/bin/sh
# A shell that execs the audit leaves it children, which no command started.
set -eu
. "$(dirname "$0")/fixture.sh"

# Runs the line $1 in a shell, which then becomes a clean audit with its output in the file $2.
audit_after() {
  (eval "$1"; exec_audit 'build/tool pause' > "$2" 2> err) || die "$1: the audit didn't pass"
}

# This is what bash does for `depwitness > >(tee out)`.
mkfifo pipe
audit_after '(cat > out; touch copied) < pipe &' pipe
wait_for copied
expect_line "^The software wasn't seen"

# Wherever such a process is, it's neither blamed nor stopped.
write_script server 'exec 3< usr/share/words' \
  'for _ in $(seq 300); do [ -e finish ] || sleep 0.1; done' 'touch survived'
for start in './server &' 'setsid ./server &' '(sleep 0.1; ./server &) &' \
  'setsid sh -c "sleep 0.1; (./server &); exec timeout 30 cat pipe" &'; do
  audit_after "$start" out
  if grep -qE 'words|left processes' out; then die "$start: it was taken for the command's"; fi
  touch finish
  wait_for survived
  : <> pipe  # This ends the last case's cat.
  rm finish survived
done
