#!/bin/sh
# A file keeps the owner that its row gave it when it was used.
set -eu
. "$(dirname "$0")/fixture.sh"

mv usr/lib/libz.so.1 library
echo "zlib $here/lib/libz.so.1" > owners
set_stage() {
  rm -rf lib old usr/lib
  mkdir usr/lib
  cp library usr/lib/libz.so.1
  ln -s usr/lib lib
}

for end in 'rm -r usr/lib' 'mv usr/lib old' 'rm lib' 'cp -r usr/lib old; ln -sfn old lib'; do
  set_stage
  echo zlib > declared
  audit 0 "build/tool load lib/libz.so.1 pause; $end"
  expect_section 'Declared and observed' zlib

  set_stage
  : > declared
  audit 1 "build/tool load lib/libz.so.1 pause; $end"
  expect_section Undeclared zlib
done
