# Builds a small system of packages in the current folder, for the scripts beside this file.
if ! command -v cc > /dev/null; then
  echo "needs a C compiler" > "$SKIP_FILE"
  exit 0
fi

mkdir -p build usr/bin usr/lib usr/share
ln -s usr/lib lib
for program in build/tool usr/bin/helper usr/bin/runner; do
  cc -o $program "$(dirname "$0")/probe.c" -ldl -pthread
done
echo 'int answer = 42;' | cc -shared -fPIC -x c -o usr/lib/libz.so.1 -
ln -s libz.so.1 usr/lib/libz.so
for name in words table fixture; do echo data > usr/share/$name; done

here=$(pwd -P)
cat > owners <<END
helper $here/usr/bin/helper
runner $here/usr/bin/runner
zlib-dev:amd64: $here/usr/lib/libz.so
zlib:amd64: $here/lib/libz.so.1
words $here/usr/share/words
table $here/usr/share/table
fixture $here/usr/share/fixture
words, table: $here/usr/share
END
: > declared

die() {
  echo "$*"
  cat out err
  exit 1
}

# Audits the software in build/, checks the exit code, and saves what's printed in out and err.
audit() {
  expected_code=$1
  shift
  code=0
  "$PROGRAM" --owners owners --declared declared --software build "$@" > out 2> err || code=$?
  [ $code = "$expected_code" ] || die "$*: expected exit code $expected_code, but got $code"
}

# Checks all the names in the section whose title begins with $1.
expect_section() {
  names=$(awk -v title="$1" '/^[^ ]/ { inside = index($0, title) == 1 }
    inside && /^  [^ (]/ { printf "%s%s", gap, $1; gap = " " }' out)
  [ "$names" = "$2" ] || die "expected '$2' under $1, but got '$names'"
}

expect_line() { grep -qE -- "$1" out || die "expected a line like '$1'"; }
