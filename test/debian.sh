# Adds packages that depend on each other to fixture.sh's system. Each owns the file in usr that has
# its name.
. "$(dirname "$0")/fixture.sh"

printf '%s\n' "app $here/build/tool" "docs, zip: $here/usr/both" > owners
echo data > usr/both
for name in plugin web tls base gawk mawk post old crypt docs ksh mpfr sh zip; do
  echo data > usr/$name
  echo "$name $here/usr/$name" >> owners
done

# Prints a command in which the software opens these files of usr.
using() { echo "build/tool pause $(printf 'open usr/%s ' "$@")pause"; }

expect_refusal() {
  [ $code = 2 ] || die "expected exit code 2, but got $code"
  grep -q -- "$1" err || die "expected a message like '$1'"
  [ ! -e ran ] || die "a command was run"
}
