#!/bin/sh
# A file keeps the owner that its row gave it when it was used.
set -eu
. "$(dirname "$0")/fixture.sh"

mv usr/lib/libz.so.1 library
echo "zlib $here/lib/libz.so.1" > owners
set_stage() {
  rm -rf lib old usr/lib
  mkdir usr/lib
  cp library usr/lib/libz.so.1
  ln -s usr/lib lib
}

for end in 'rm -r usr/lib' 'mv usr/lib old' 'rm lib' 'cp -r usr/lib old; ln -sfn old lib'; do
  set_stage
  echo zlib > declared
  audit 0 "build/tool load lib/libz.so.1 pause; $end"
  expect_section 'Declared and observed' zlib

  set_stage
  : > declared
  audit 1 "build/tool load lib/libz.so.1 pause; $end"
  expect_section Undeclared zlib
done

# Each stage is a folder with one package, whose row is the path that the software uses. It's built
# before the audit, by an earlier command or by the same one, and is then spoiled.
echo "words $here/usr/share/words" > owners
count=0
for way in 'via/file:ln -s real via' 'via/file:ln -s real hop; ln -s hop via' 'via:ln -s real/file via' \
  'via/alias:ln -s real via; ln -s file real/alias'; do
  links="mkdir real; ${way#*:}"
  install='echo data > new; mv new real/file'
  for plan in "$links; $install|:|:" "$links; $install|$install|:" "$links|:|$install" \
    ":|$links; $install|:" ":|:|$links; $install"; do
    IFS='|' read -r before earlier same <<END
$plan
END
    for end in : 'rm -r real' 'mv real old' 'rm via' 'cp -r real old; ln -sfn old via' 'rm -r "$PWD"'; do
      count=$((count + 1))
      mkdir stage$count
      echo "p$count $here/stage$count/${way%%:*}" >> owners
      (cd stage$count; eval "$before")
      echo "(cd stage$count; $earlier)" >> earlier
      echo "(cd stage$count; $same)" >> same
      echo "open stage$count/${way%%:*}" >> uses
      echo "(cd stage$count; $end)" >> ends
    done
  done
done

audit 1 'sh earlier; build/tool pause' 'sh same; build/tool pause $(cat uses) run "sleep 2"; sh ends'
expect_section Undeclared "$(seq -f p%g $count | LC_ALL=C sort | xargs)"

# A row gives nothing to a file that it only leads to afterwards, or no longer led to.
echo "zlib $here/lib/libz.so.1" > owners
for command in 'build/tool load old/libz.so.1 pause; sleep 0.3; ln -sfn old lib' \
  'ln -sfn old lib; build/tool load usr/lib/libz.so.1 pause'; do
  set_stage
  cp -r usr/lib old
  audit 0 "$command"
done
