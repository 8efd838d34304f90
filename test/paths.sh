#!/bin/sh
# A path in a process's arguments, or in a shell's line, means what it means to that process.
set -eu
. "$(dirname "$0")/fixture.sh"

mkdir tests
write_script build/script 'sleep 0.1' "$here/usr/bin/helper pause" true
run_audit 'build/tool pause; cd tests; ../build/script'
expect_no_pass helper

# This is the script's own input, and not the audit's.
audit 0 'build/tool run "echo sleep 0.3 | sh /dev/stdin"' < usr/share/words
for input in /dev/fd/0 /proc/self/fd/0 /proc/thread-self/fd/0; do
  audit 0 "build/tool run 'echo sleep 0.3 | sh $input'" < usr/share/words
done

# Each pair is a folder, and a way from there to the top.
mkdir tests/deep
ln -s tests/deep shortcut
ln -s .. tests/top
for pair in .:. .:tests/.. tests:.. tests:top "tests:$here" tests/deep:./../.. shortcut:../..; do
  top=${pair#*:}
  for start in '' sh; do
    run_audit "cd ${pair%%:*}; $start $top/build/script < $top/usr/share/words | cat"
    expect_no_pass helper
    expect_section 'Seen only in the harness' words
  done
done
