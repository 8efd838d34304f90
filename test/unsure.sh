#!/bin/sh
# A use that may have been the software's neither counts against the package nor passes.
set -eu
. "$(dirname "$0")/fixture.sh"
need make

write_script build/first 'usr/bin/helper pause' true
printf 'check:\n\tbuild/first\n' > Makefile
cc -o build/linked "$(dirname "$0")/probe.c" -ldl -pthread -Wl,--no-as-needed "$here/lib/libz.so"
preloaded='LD_PRELOAD=libm.so.6 build/linked pause'

# The helper is certain only if a sample sees the script before its first line runs.
for _ in $(seq 20); do
  run_audit 'make check'
  expect_no_pass helper
done

audit 3 "$preloaded"
expect_section Unsure zlib
expect_section Undeclared ''
expect_line '^    settle:  '
tail -n 1 out | grep -q '^Inconclusive: the software may have used' || die "gave the wrong reason"

# An undeclared package outranks an unsure one.
audit 1 "$preloaded" build/first
expect_section Undeclared helper
expect_section Unsure zlib

# Naming an orphan's program settles it.
write_script build/quiet 'sleep 0.3' true
audit 0 --harness usr/bin/helper '(usr/bin/helper pause &); build/quiet'
expect_section 'Seen only in the harness' helper

# A declared package that may have been seen isn't called unobserved.
echo 'zlib words' > declared
audit 0 "$preloaded"
expect_section 'Declared, but not observed' words
expect_section 'Declared, and perhaps used' zlib
expect_section 'Declared and observed' ''
for line in "file:    $here/usr/lib/libz.so.1" 'process: [0-9]* build/linked' "command: $preloaded" 'unsure:  '; do
  section 'Declared, and perhaps used' | grep -q "^    $line" || die "zlib's entry lacks '$line'"
done

echo helper > declared
for _ in $(seq 20); do
  audit 0 'make check'
  expect_section 'Declared, but not observed' ''
  expect_section Declared helper
done
