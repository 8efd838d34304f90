#!/bin/sh
# A module that the harness loads by a variable is treated as if it were on the command line.
set -eu
. "$(dirname "$0")/fixture.sh"
need /usr/bin/perl

mkdir tests
echo 'package Cover; open F, "<", "usr/share/fixture"; 1;' > tests/Cover.pm
write_program build/p.pl '#!/usr/bin/perl' 'select undef, undef, undef, 0.3;'
expect_unsure() {
  audit 3 --harness tests "$@"
  expect_section Unsure fixture
}

expect_unsure 'PERL5OPT="-Itests -MCover" build/p.pl'
(export PERL5OPT='-Itests -MCover'; expect_unsure build/p.pl)

# Nothing changes if it loads no module, if the software sets it, or for another program.
write_program build/w.pl '#!/usr/bin/perl' 'select undef, undef, undef, 0.1;' \
  'open F, "<", "usr/share/words"; select undef, undef, undef, 0.3;'
write_script build/own 'sleep .1; PERL5OPT=-Mstrict build/w.pl; true'
for command in 'PERL5OPT=-w build/w.pl' build/own \
  'PERL5OPT="-Itests -MCover" build/tool pause open usr/share/words pause'; do
  audit 1 --harness tests "$command"
  expect_section Undeclared words
done
