#!/bin/sh
# A database the size of Debian's archive, whose packages make one long chain with many cycles.
set -eu
. "$(dirname "$0")/fixture.sh"

seq 70000 | awk '{
  print "Package: p" $1 "\nStatus: install ok installed\nProvides: v" $1 % 100 " (= 1)"
  print "Depends: p1 (>= 2.3), p" int($1 / 2) ":any, mawk | gawk,\n p" $1 + 1 " (<< 1:6)"
  print "Description: a package"
  for (line = 0; line < 10; line++) print " with a description that goes on for several lines"
  print ""
}' > status
echo "p70000 $here/usr/share/words" > owners
echo p1 > declared

started=$(date +%s)
audit 0 --database status 'build/tool open usr/share/words pause'
[ $(($(date +%s) - started)) -le 20 ] || die "the audit took more than seconds"
expect_section Implied p70000
[ "$(grep '^    via: ' out | tr -cd '>' | wc -c)" = 69999 ] || die "the chain isn't whole"
