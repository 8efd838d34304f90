#!/bin/sh
# Watches real processes use programs, libraries and data files.
set -eu
. "$(dirname "$0")/fixture.sh"

# Each kind of use is caught, and is put down to the command that exposed it.
first='build/tool load lib/libz.so open usr/share/words pause'
second='build/tool map usr/share/table run "usr/bin/helper pause"'
audit 1 "$first" "$second"
expect_section Undeclared 'helper table words zlib'
grep -A3 -x '  helper' out | sed 's/process: [0-9]*/process: PID/' > witness
diff - witness <<END
  helper
    file:    $here/usr/bin/helper (executed)
    process: PID usr/bin/helper pause
    command: $second
END
expect_line "/usr/lib/libz.so.1 \(loaded\)"
expect_line "/usr/share/words \(opened\)"
expect_line "/usr/share/table \(mapped\)"

# Declaring them settles it, and one that wasn't seen is no fault.
echo 'helper, table words zlib curl' > declared
audit 0 "$first" "$second"
expect_section 'Declared and observed' 'helper table words zlib'
expect_section 'Declared, but not observed' curl
expect_line 'may still be needed'
: > declared

# A hard link has its file's owner, even if it's gone by the end.
ln usr/share/words alias
audit 1 'build/tool open alias pause run "rm alias"'
expect_section Undeclared words

# A file in no package is listed, unless it's temporary. Folders and pipes aren't files.
mkfifo pipe
touch local scratch
audit 0 'build/tool open pipe open usr/share open local open scratch pause run "rm scratch"'
expect_line "^  $here/local$"
if grep -qE "^  $here/(pipe|scratch|err|usr)" out; then die "listed what isn't a dependency"; fi

# Threads and daemons are followed.
audit 1 'build/tool leave-to-thread "usr/bin/helper pause"' 'build/tool daemonize pause open usr/share/words pause'
expect_section Undeclared 'helper words'

# Files and processes that vanish in the middle of a sample are neither errors nor hidden.
echo words > declared
burst='for i in $(seq 300); do /bin/true; (sleep 0.001 &); done'
audit 0 'build/tool churn usr/share/words' "build/tool run '($burst) & ($burst) & wait'"
: > declared

# An installed package can be the software.
audit 1 --package helper 'PATH=usr/bin helper pause open usr/share/words pause'
expect_section Undeclared words

# A declared package is observed even if its file is named as the software.
echo runner > declared
audit 0 --software usr/bin/runner 'usr/bin/runner pause'
expect_section 'Declared and observed' runner
: > declared

# A command's output stays out of the report, and its failure isn't a clean result.
audit 3 'build/tool pause; echo noise; exit 4'
expect_line 'incomplete: it failed with exit code 4'
grep -qx noise err
if grep -qx noise out; then die "a command wrote in the report"; fi
audit 3 'build/tool pause; kill 0'
expect_line 'incomplete: it was killed by signal 15'
audit 3 'usr/bin/runner pause'
expect_line 'incomplete: no sample saw the software running'

# What a command leaves running is stopped before the next one, even if it ignores SIGTERM.
audit 0 'build/tool pause; trap "" TERM; sleep 60 & echo $! > pid' 'build/tool pause; ! kill -0 $(cat pid)'
expect_line 'it left processes running'

# A file that dpkg has moved aside still belongs to its package.
echo data > usr/share/words.old
cat >> owners <<END
diversion by words from: $here/usr/share/words
diversion by words to: $here/usr/share/words.old
words, old-words: $here/usr/share/words
END
audit 1 'build/tool open usr/share/words.old pause'
expect_section Undeclared old-words
