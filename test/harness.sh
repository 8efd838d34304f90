#!/bin/sh
# Tries the ways in which a harness's files get close to the software.
set -eu
. "$(dirname "$0")/fixture.sh"

# The package $1 is the harness's if a sample of the command $2 came in time, and otherwise unsure.
expect_not_counted() {
  run_audit "$2"
  expect_section Undeclared ''
  case $code in
    0) expect_section 'Seen only in the harness' "$1" ;;
    3) expect_section Unsure "$1" ;;
    *) die "$2: got exit code $code" ;;
  esac
}

# The harness's program, its files, and what it runs beside the software don't count.
audit 1 'usr/bin/runner open usr/share/fixture load lib/libz.so run "usr/bin/helper pause & build/tool pause open usr/share/words pause"'
expect_section Undeclared words
expect_section 'Seen only in the harness' 'fixture helper runner zlib'

# Nor does what it redirects, or leaves running as it becomes the software.
audit 0 '(exec build/tool pause < usr/share/fixture)'
expect_not_counted fixture '(exec build/tool pause 7< usr/share/fixture)'
expect_not_counted helper 'usr/bin/helper pause pause & exec build/tool pause'
expect_not_counted helper '(usr/bin/helper pause pause &); build/tool pause'
audit 3 "LD_PRELOAD=$here/lib/libz.so build/tool pause"
expect_section Unsure zlib
expect_section Undeclared ''

# A file that both use does count.
audit 1 'usr/bin/runner map usr/share/words run "build/tool pause open usr/share/words pause"'
expect_section Undeclared words

# It doesn't pass even if the software opens it at once, or has the harness's descriptor too.
for _ in $(seq 10); do
  run_audit 'usr/bin/runner open usr/share/words pause; build/tool open usr/share/words pause'
  expect_no_pass words
done
audit 3 'usr/bin/runner open usr/share/words run "build/tool pause open usr/share/words pause"'
expect_section Unsure words

# The software's child counts, but not if it's a stand-in from the harness.
audit 1 'usr/bin/runner run "build/tool pause run \"usr/bin/helper pause\""'
expect_section Undeclared helper
audit 0 --harness usr/bin/helper 'build/tool run "usr/bin/helper pause open usr/share/words pause"'

# A busy machine may hold up the sampler while a waiting harness becomes the software and starts a
# child. That child isn't the harness's.
write_script build/resume 'usr/bin/helper run "kill -CONT $PPID" pause' true
for _ in $(seq 20); do
  run_audit 'sh -c "sleep 0.02; kill -STOP $PPID"; exec build/resume'
  expect_no_pass helper
done

# A test program that loads the software as a library can't be told from it.
cp usr/lib/libz.so.1 build/libown.so
audit 3 'usr/bin/runner load build/libown.so open usr/share/words pause'
expect_section Unsure 'runner words'

# The software's script needs its interpreter and the scripts that it runs, however it's started.
echo "shell $(readlink -f /bin/sh)" >> owners
echo "glue $here/usr/bin/glue" >> owners
write_script usr/bin/glue 'usr/bin/helper pause' true
write_program build/script '#!/usr/bin/env sh' 'sleep 0.3' usr/bin/glue 'cd /' 'sleep 0.1'
for command in build/script 'usr/bin/runner run build/script' 'sh -e build/script'; do
  audit 1 "$command"
  expect_section Undeclared 'glue helper shell'
done

# Reading the software isn't running it.
audit 3 'usr/bin/runner open build/script map build/tool open usr/share/words pause'
expect_section Undeclared ''
