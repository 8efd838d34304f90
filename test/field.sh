#!/bin/sh
# The declared list takes a Depends field as it's written.
set -eu
. "$(dirname "$0")/debian.sh"

printf '%s\n' 'web (>= 2.0-1),' 'mawk |' 'gawk(<< 1:6)' > declared
audit 0 "$(using web gawk)"
expect_section 'Declared and observed' 'gawk web'
expect_section 'Declared, but not observed' mawk
audit 1 "$(using tls)"
expect_section Undeclared tls

# The field's label is read as one more name.
echo "words $here/usr/share/words" >> owners
echo 'Depends: words' > declared
audit 0 'build/tool pause open usr/share/words pause'
expect_section 'Declared and observed' words
expect_section 'Declared, but not observed' Depends

for list in 'web (>= 2' 'mawk |' 'mawk, | gawk' 'perl(Text::CSV)'; do
  echo "$list" > declared
  run_audit 'touch ran'
  expect_refusal 'declared.*, line 1: '
done
