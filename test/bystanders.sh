#!/bin/sh
# A shell that execs the audit leaves it children, which no command started.
set -eu
. "$(dirname "$0")/fixture.sh"

# Runs the line $1 in a shell, which then becomes a clean audit with its output in the file $2.
audit_after() {
  sh -c "$1"'
    exec "$0" --owners owners --declared declared --software build "build/tool pause" > "$1" 2> err
  ' "$PROGRAM" "$2" || die "$1: the audit didn't pass"
}

# This is what bash does for `depwitness > >(tee out)`.
mkfifo pipe
audit_after '(cat > out; touch copied) < pipe &' pipe
wait_for copied
expect_line "^The software wasn't seen"
