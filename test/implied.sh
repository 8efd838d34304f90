#!/bin/sh
# What comes with a declared or an essential package is listed with its chain, and is no fault.
set -eu
. "$(dirname "$0")/debian.sh"

echo web > declared
audit 0 --database status "$(using tls both crypt base)"
expect_section 'Declared, but not observed' web
if grep -qx '  docs' out; then die "docs is listed"; fi
expect_section Implied 'base crypt tls zip'
expect_chain base 'base (essential)'
expect_chain crypt 'base (essential) > crypt'
expect_chain tls 'web > tls'
expect_chain zip 'web > zip'

echo 'web, tls' > declared
audit 0 --database status "$(using tls both crypt base)"
expect_section 'Declared and observed' tls
expect_section Implied 'base crypt zip'
expect_chain crypt 'tls > crypt'
expect_chain zip 'tls > zip'

# A recommendation, a choice, a provided name and a removed package lead nowhere.
echo web > declared
audit 1 --database status "$(using docs sh post old)"
expect_section Undeclared 'docs old post sh'
expect_section Implied ''

# A side of a choice starts a chain if the software used it, in any command.
echo 'mawk | gawk' > declared
audit 0 --database status "$(using mpfr)" "$(using gawk)"
expect_chain mpfr 'gawk > mpfr'
audit 1 --database status "$(using mawk mpfr) < usr/gawk"
expect_section Undeclared mpfr
echo gawk > declared
audit 0 --database status "$(using mpfr)"

# So does a provider.
echo awk > declared
audit 0 --database status "$(using gawk mpfr)"
expect_section 'Declared and observed' awk
expect_chain mpfr 'gawk > mpfr'
audit 1 --database status "$(using mpfr)"
expect_section Undeclared mpfr
expect_section 'Declared, but not observed' awk

# An unsure use may be excused, but excuses nothing else.
echo 'web, mawk | gawk' > declared
audit 0 --database status "LD_PRELOAD=libm.so.6 $(using tls)"
expect_section Implied tls
section Implied | grep -q '^    unsure:  ' || die "the witness isn't marked as unsure"
audit 3 --database status "LD_PRELOAD=libm.so.6 $(using gawk mpfr)"
expect_section Unsure mpfr
expect_section 'Declared, and perhaps used' gawk
