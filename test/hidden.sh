#!/bin/sh
# The kernel hides the files of a program that its user can't read, as it does a setuid program's.
set -eu
. "$(dirname "$0")/fixture.sh"

cp build/tool build/secret
cp build/tool usr/bin/agent
chmod 111 build/secret usr/bin/agent
usr/bin/runner drop-rights run "! cat build/secret && '$PROGRAM' --help" > /dev/null 2>&1 ||
  skip "needs to run without root's capabilities"

wrapper='usr/bin/runner drop-rights exec'
audit 0 'build/tool pause; usr/bin/agent open usr/share/words pause'
audit 3 'build/tool pause; build/secret open usr/share/words pause'
expect_line 'incomplete: the system hid the files of secret'

# A later try doesn't make up for it.
audit 3 --retries 1 'build/tool pause; [ -e tried ] || { : > tried; build/secret pause; false; }'
expect_line 'samples in 2 tries'
expect_line 'incomplete: the system hid the files of secret'

# It's noticed wherever it is in the software, and however it's started.
mkdir build/deep
cp build/tool build/deep/a-name-too-long-for-the-kernel
chmod 111 build/deep/*
ln -s secret build/alias
echo "#!$here/usr/bin/hidden-sh" > build/script
echo 'sleep 0.3; true' >> build/script
cp /bin/sh usr/bin/hidden-sh
chmod 111 usr/bin/hidden-sh
chmod +x build/script
for command in 'build/deep/* pause' 'build/alias pause' 'cd build; PATH=. secret pause' \
  'usr/bin/agent run "build/secret pause"' build/script \
  'install -m 111 build/tool build/new; build/new pause'; do
  audit 3 "build/tool pause; $command"
  expect_line 'incomplete: the system hid the files of'
done
