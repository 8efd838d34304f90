#!/bin/sh
# A script that's started by its #! line is the software, and a program that reads it isn't.
set -eu
. "$(dirname "$0")/fixture.sh"
need /usr/bin/mawk /usr/bin/perl /bin/bash

mkdir tests
expect_recognized() {
  for interval in 100us 10ms; do
    run_audit --harness tests --interval $interval "build/tool pause; $1; true"
    expect_no_pass helper
  done
}

write_program build/sync '#!/usr/bin/env -S perl -l' 'system("usr/bin/helper pause");'
expect_recognized build/sync
write_program build/sync '#!/usr/bin/env -S mawk -f' 'BEGIN { system("usr/bin/helper pause") }'
expect_recognized build/sync

echo 'END { system("usr/bin/helper pause") }' > tests/lint
audit 0 --harness tests 'build/tool pause; mawk -f tests/lint build/sync; true'
expect_section 'Seen only in the harness' helper

# Each of these scripts has a helper hold a file of its own package.
mkdir data
count=0
add_script() {
  count=$((count + 1))
  mkdir build/$count
  echo data > data/$count
  echo "p$count $here/data/$count" >> owners
  use="usr/bin/helper open data/$count run \"sleep 3\""
  case $2 in
    *awk*) body="BEGIN { system(\"$(echo "$use" | sed 's/"/\\"/g')\") }" ;;
    *perl*) body="system('$use');" ;;
    *) body="$use; true" ;;
  esac
  write_program "build/$count/$1" "#!$2" "$body"
}

# One interpreter is a script itself, and another hands over to its namesake, as pyenv's shims do.
mkdir shims
write_script usr/bin/wrapped-awk '/usr/bin/mawk -f "$@"' true
echo "wrapper $here/usr/bin/wrapped-awk" >> owners
write_script shims/perl 'exec /usr/bin/perl "$@"'
export PATH="$here/shims:$here/usr/bin:$PATH" GREETING='a b'
while IFS= read -r line; do add_script sync "$line"; done <<'END'
/usr/bin/env -Smawk -v a=1 -v b=2 -F : -f
/usr/bin/env --split-string=mawk	-W exec
/usr/bin/env -iS -u HOME LC_ALL=C /usr/bin/mawk -f
/usr/bin/env -S -C . -- mawk -v 'a=b c' -v "d=e\_\"" -v\_f=\# -f # a comment
/usr/bin/env -S mawk -v a=${GREETING} ${NOT_SET} -f\c the rest
/usr/bin/env -S -i mawk -v a=${GREETING} ${NOT_SET} -f
/usr/bin/env -S nice -n 1 mawk -f
/usr/bin/env -S timeout 60 mawk -f
/usr/bin/env -S bash --noediting -k
/usr/bin/env wrapped-awk
usr/bin/wrapped-awk
/usr/bin/perl -Itests/sync
  /bin/sh	-
END
add_script sync "/usr/bin/env -S perl -l -I$(printf '%0300d' 0)"
for name in mawk perl env -f 'a) (b' синхронизация a-name-too-long-for-the-kernel; do
  for line in '/usr/bin/mawk -f' '/usr/bin/perl -l' '/usr/bin/env -S mawk -f'; do
    add_script "$name" "$line"
  done
done

# At this interval, few samples fall before an interpreter has started.
run_audit --harness tests --interval 300ms 'for script in build/*/*; do "$script" & done; wait'
for package in wrapper $(seq -f p%g $count); do
  { section Undeclared; section Unsure; } | grep -qx "  $package" || die "$package passed"
done

# Nor is a reader the software if it has the name of the script, or of its interpreter.
for name in sync mawk wrapped-awk; do write_script tests/$name 'sleep 1' true; done
audit 0 --harness tests 'build/tool pause; for script in build/*/*; do
  mawk -f tests/lint "$script" &
  tests/sync "$script" &
  tests/mawk -f "$script" &
  tests/wrapped-awk "$script" &
  timeout 1 tail -f "$script" &
done; wait' --all
! grep -q "^  .*/\(dash\|mawk\|tail\|timeout\)$" out || die "a reader was taken for the software"
