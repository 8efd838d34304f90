# Builds a small system of packages in the current folder, for the scripts beside this file.

skip() {
  echo "$1" > "$SKIP_FILE"
  exit 0
}

# Skips the test unless each of these programs is installed.
need() {
  for program in "$@"; do
    command -v "$program" > /dev/null || skip "needs $program"
  done
}

need cc
mkdir -p build usr/bin usr/lib usr/share
ln -s usr/lib lib
for program in build/tool usr/bin/helper usr/bin/runner; do
  cc -o $program "$(dirname "$0")/probe.c" -ldl -pthread
done
echo 'int answer = 42;' | cc -shared -fPIC -x c -o usr/lib/libz.so.1 -
ln -s libz.so.1 usr/lib/libz.so
for name in words table fixture; do echo data > usr/share/$name; done

here=$(pwd -P)
cat > owners <<END
helper $here/usr/bin/helper
runner $here/usr/bin/runner
zlib-dev:amd64: $here/usr/lib/libz.so
zlib:amd64: $here/lib/libz.so.1
words $here/usr/share/words
table $here/usr/share/table
fixture $here/usr/share/fixture
words, table: $here/usr/share
END
: > declared

die() {
  echo "$*"
  cat out err
  exit 1
}

# Writes the executable file $1, with a line for each other argument.
write_program() {
  path=$1
  shift
  printf '%s\n' "$@" > "$path"
  chmod +x "$path"
}

# Does the same for a shell script.
write_script() {
  path=$1
  shift
  write_program "$path" '#!/bin/sh' "$@"
}

wait_for() {
  for _ in $(seq 300); do
    if [ -e "$1" ]; then return; fi
    sleep 0.1
  done
  die "the file $1 never appeared"
}

# A script may change these. The audit is started through $wrapper, which is a command such as `nice`.
inputs='--declared declared --software build'
wrapper=

# Replaces this shell with an audit.
exec_audit() { exec $wrapper "$PROGRAM" --owners owners $inputs "$@"; }

# This wrapper puts the audit's pid in the file audit.pid, and has it ignore no signal.
write_script signalable 'ulimit -c 0' 'echo $$ > audit.new' 'mv audit.new audit.pid' \
  'exec env --default-signal "$@"'

# Runs an audit, sets $code, and saves what's printed in out and err.
run_audit() {
  code=0
  (exec_audit "$@") > out 2> err || code=$?
}

# Does the same, and checks that the exit code is $1.
audit() {
  expected_code=$1
  shift
  run_audit "$@"
  [ $code = "$expected_code" ] || die "$*: expected exit code $expected_code, but got $code"
}

# Prints the section whose title begins with $1, without that title or the blank line at its end.
section() {
  awk -v title="$1" '/^[^ ]/ { inside = index($0, title) == 1; next } inside' out | sed '$d'
}

# Checks all the names in that section.
expect_section() {
  names=$(section "$1" | awk '/^  [^ (]/ { printf "%s%s", gap, $1; gap = " " }')
  [ "$names" = "$2" ] || die "expected '$2' under $1, but got '$names'"
}

# Checks that the whole section is just what's on standard input, with PID for each process's number.
expect_section_text() {
  section "$1" | sed 's/process: [0-9]*/process: PID/' > section
  diff - section || die "the section $1 isn't as expected"
}

# Checks that the package $1 is undeclared or unsure, with the exit code for that.
expect_no_pass() {
  case $code in
    1) expect_section Undeclared "$1" ;;
    3) expect_section Unsure "$1" ;;
    *) die "the software used $1, but the exit code is $code" ;;
  esac
}

expect_line() { grep -qE -- "$1" out || die "expected a line like '$1'"; }

expect_last_line() { [ "$(tail -n 1 out)" = "$1" ] || die "expected the last line to be '$1'"; }

# Checks that an audit of `touch ran` was refused with a message like $1.
expect_refusal() {
  [ $code = 2 ] || die "expected exit code 2, but got $code"
  grep -q -- "$1" err || die "expected a message like '$1'"
  [ ! -s out ] || die "a refused audit gave a report"
  [ ! -e ran ] || die "a command was run"
}

expect_launcher_warning() {
  section 'Seen only in the harness' | tail -n 1 | grep -q 'launcher .* command of its own' ||
    die "the harness's section doesn't end with its warning"
}
