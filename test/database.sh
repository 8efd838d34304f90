#!/bin/sh
# dpkg's status file gives the declared list, and a bad one is refused.
set -eu
. "$(dirname "$0")/debian.sh"

audit_app 0 --database status "$(using gawk)"
expect_section 'Declared and observed' gawk
expect_section 'Declared, but not observed' 'mawk web'

audit_app 2 'touch ran'
expect_refusal 'give --declared'

for line in 'Depends: tls (>= 3' nonsense; do
  stanza web "$line" > status
  run_audit --database status 'touch ran'
  expect_refusal 'status.*, line 3: '
done
