# Adds packages that depend on each other to fixture.sh's system. Each owns the file in usr that has
# its name.
. "$(dirname "$0")/fixture.sh"

printf '%s\n' "app $here/build/tool" "docs, zip: $here/usr/both" > owners
echo data > usr/both
for name in plugin web tls base gawk mawk post old crypt docs ksh mpfr sh zip; do
  echo data > usr/$name
  echo "$name $here/usr/$name" >> owners
done

# Prints an installed package's stanza, with a line for each other argument.
stanza() {
  printf '%s\n' "Package: $1" 'Status: install ok installed'
  shift
  printf '%s\n' "$@" ''
}

{
  stanza app 'Depends: web (>= 2), mawk | gawk'
  stanza plugin 'Depends: app'
  stanza web 'Pre-Depends: zip' 'Recommends: docs' 'Depends: sh | ksh, mailer,' ' tls:any (>= 3)'
  stanza tls 'Depends: zip, crypt, web'
  stanza base 'Essential: yes' 'Depends: crypt'
  stanza gawk 'Provides: awk (= 1)' 'Depends: mpfr'
  stanza mawk 'Provides: awk'
  stanza post 'Provides: mailer'
  printf '%s\n' 'Package: old' 'Essential: yes' 'Status: deinstall ok config-files' ''
  for name in crypt docs ksh mpfr sh zip; do stanza $name; done
} > status

# Prints a command in which the software opens these files of usr.
using() { echo "build/tool pause $(printf 'open usr/%s ' "$@")pause"; }

# Checks that the first line under the implied package $1 gives the chain $2.
expect_chain() {
  line=$(section Implied | grep -A1 -x "  $1" | tail -n 1)
  [ "$line" = "    via:     $2" ] || die "expected $1 via '$2', but got '$line'"
}
