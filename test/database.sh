#!/bin/sh
# dpkg's status file gives the declared list, and a bad one is refused.
set -eu
. "$(dirname "$0")/debian.sh"

for line in 'Depends: tls (>= 3' nonsense; do
  stanza web "$line" > bad-status
  run_audit --database bad-status 'touch ran'
  expect_refusal 'status.*, line 3: '
done

inputs='--package app'
audit 0 --database status "$(using tls gawk)"
expect_section 'Declared and observed' gawk
expect_section 'Declared, but not observed' 'mawk web'
expect_chain tls 'web > tls'

# No chain goes through the software's own package.
echo plugin > declared
audit 1 --database status --declared declared "$(using web)"
expect_section Undeclared web

audit 2 'touch ran'
expect_refusal 'give --declared'
