#!/bin/sh
# A colon is part of a package's name, unless it's dpkg's or an architecture follows it.
set -eu
. "$(dirname "$0")/fixture.sh"

write_script build/first 'usr/bin/helper pause' true

# Declaring the package $2 doesn't cover the software's use of $1.
expect_apart() {
  printf '%s\n' "$1 $here/usr/bin/helper" "$2 $here/usr/bin/runner" > owners
  echo "$2" > declared
  audit 1 build/first
  expect_section Undeclared "$1"
  expect_section 'Declared, but not observed' "$2"
}

expect_apart Text::CSV Text::Wrap
expect_apart Test::all Test::any
expect_apart org.demo:csv org.demo:wrap

# Nor does naming one as the software name the other.
audit 0 --package org.demo:csv 'usr/bin/helper pause'
audit 3 --package org.demo:csv 'usr/bin/runner pause'
expect_line 'incomplete: no sample saw the software running'

echo "libz1:amd64, libz1:i386: $here/usr/bin/helper" > owners
echo libz1:any > declared
audit 0 build/first
expect_section 'Declared and observed' libz1

# A version is no part of a name.
run_audit --package words=1 'touch ran'
expect_refusal "isn't a package's name"
