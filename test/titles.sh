#!/bin/sh
# A process that keeps changing its title hides neither its files nor its children.
set -eu
. "$(dirname "$0")/fixture.sh"
need /usr/bin/perl

mkdir tests
write_program build/title '#!/usr/bin/perl' 'use Time::HiRes qw(time sleep);' \
  'sleep .1; open F, "<", "usr/share/words";' \
  '$end = time + 2; while (time < $end) { $0 = "item " . ++$i }'
write_program tests/wait.pl '#!/usr/bin/perl' \
  '$p = fork or exec qw(build/tool pause open usr/share/words pause);' \
  '$0 = "poll " . ++$i until waitpid($p, 1) > 0;'
for _ in $(seq 4); do
  for command in build/title 'build/tool pause; tests/wait.pl'; do
    audit 1 --harness tests "$command"
    expect_section Undeclared words
  done
done

# A title that's replaced at once doesn't hide a command of its own.
write_program build/sync '#!/usr/bin/perl' '$0 = "mydaemon"; system("usr/bin/helper pause");'
for interval in 100us 10ms; do
  audit 1 --harness tests --interval $interval build/sync
  expect_section Undeclared helper
done
