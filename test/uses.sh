#!/bin/sh
# Watches real processes use programs, libraries and data files.
set -eu
. "$(dirname "$0")/fixture.sh"

# Each kind of use is caught, and is put down to the command that exposed it.
first='build/tool load lib/libz.so open usr/share/words pause'
second='build/tool map usr/share/table run "usr/bin/helper pause"'
audit 1 "$first" "$second"
expect_section Undeclared 'helper table words zlib'
grep -A3 -x '  helper' out | sed 's/process: [0-9]*/process: PID/' > witness
diff - witness <<END
  helper
    file:    $here/usr/bin/helper (executed)
    process: PID usr/bin/helper pause
    command: $second
END
expect_line "/usr/lib/libz.so.1 \(loaded\)"
expect_line "/usr/share/words \(opened\)"
expect_line "/usr/share/table \(mapped\)"

# Declaring them settles it, and one that wasn't seen is no fault.
echo 'helper, table words zlib curl' > declared
audit 0 "$first" "$second"
expect_section 'Declared and observed' 'helper table words zlib'
expect_section 'Declared, but not observed' curl
expect_line 'may still be needed'
: > declared
