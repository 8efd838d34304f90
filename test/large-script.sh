#!/bin/sh
# No samples are taken while a script of the harness is read, so that has to be quick.
set -eu
. "$(dirname "$0")/fixture.sh"

# The harness's script holds the text $1, and then runs the software for about a second.
expect_seen_after() {
  write_script check 'sleep 0.05 <<END' "$1" END 'build/tool load lib/libz.so pause pause pause pause'
  audit 1 ./check
  expect_section Undeclared zlib
}

expect_seen_after "$(seq 3000 | sed 's|.*|<li>item& is number&</li>|' | tr -d '\n')"

# Each of these is near the size limit, as one line and as many.
for piece in 'a& <b&' 'a&>b&;' 'a& <owners' '"a&<b&"'; do
  for gap in ' ' '\n'; do
    expect_seen_after "$(seq 6500 | sed "s|.*|$piece|" | tr '\n' "$gap")"
  done
done
