#!/bin/sh
# A module that the harness loads by a variable is treated as if it were on the command line.
set -eu
. "$(dirname "$0")/fixture.sh"
need /usr/bin/perl

mkdir tests
echo 'package Cover; open F, "<", "usr/share/fixture"; 1;' > tests/Cover.pm
write_program build/p.pl '#!/usr/bin/perl' 'select undef, undef, undef, 0.3;'
expect_unsure() {
  audit 3 --harness tests "$@"
  expect_section Unsure fixture
}

expect_unsure 'PERL5OPT="-Itests -MCover" build/p.pl'
(export PERL5OPT='-Itests -MCover'; expect_unsure build/p.pl)

# Nothing changes if it loads no module, if the software sets it, or for another program.
write_program build/w.pl '#!/usr/bin/perl' 'select undef, undef, undef, 0.1;' \
  'open F, "<", "usr/share/words"; select undef, undef, undef, 0.3;'
write_script build/own 'sleep .1; PERL5OPT=-Mstrict build/w.pl; true'
for command in 'PERL5OPT=-w build/w.pl' build/own \
  'PERL5OPT="-Itests -MCover" build/tool pause open usr/share/words pause'; do
  audit 1 --harness tests "$command"
  expect_section Undeclared words
done

# The interpreter may start long after the software, and its title may hide the variable.
write_program build/titled.pl '#!/usr/bin/env perl' '$0 = "daemon"; select undef, undef, undef, 0.3;'
write_program build/tainted.pl '#!/usr/bin/perl -T' "$(tail -n 2 build/w.pl)"
write_script build/adding 'sleep .1; PERL5OPT="$PERL5OPT -Mstrict" build/p.pl; true'
write_script build/leaving 'sleep .1; (PERL5OPT=-Mstrict build/w.pl &)'
write_script build/hurried 'PERL5OPT=-Mstrict exec build/w.pl'
(
  export PERL5OPT='-Itests -MCover'
  for command in build/titled.pl 'build/tool pause run build/titled.pl; true' build/adding; do
    expect_unsure --interval 10ms "$command"
  done

  for command in build/own build/tainted.pl build/leaving build/hurried; do
    audit 1 --harness tests "$command"
    expect_section Undeclared words
  done
)

if command -v node > /dev/null; then
  echo 'setTimeout(() => require("fs").openSync("usr/share/fixture"), 100)' > tests/cover.js
  write_program build/n.js '#!/usr/bin/env node' 'setTimeout(() => {}, 500)'
  expect_unsure 'NODE_OPTIONS="--require ./tests/cover.js" build/n.js'
fi
