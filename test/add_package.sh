#!/bin/sh
# Adds the package to a new program, as a user would. `must not panic` leaves out the code that only
# makes the tables, but a user is still told of any guard there.
set -eu
package=$(pwd)
scratch=$(mktemp -d)
trap 'rm -rf "$scratch"' EXIT
cd "$scratch"

# Prints what a user is told about panics and loops in the package at $1.
warnings() {
  cd "$(mktemp -d -p "$scratch")"
  stet new . tool empty >/dev/null
  stet add "$1" local/doubledouble >added.txt 2>&1 || { cat added.txt; return; }
  grep -E 'could panic|calls? of .panic.|may not terminate' added.txt || true
}

# Stet counts one panic in a package whose generic code calls `Reader.own`, even with a closure that
# does nothing. So a copy that keeps our function, but doesn't make that call, has to have none.
(warnings "$package") >told.txt
echo '`local/doubledouble` has 1 call of `panic`. Its claims may rule those out.' | diff - told.txt

mkdir copy
cp -r "$package"/*.stet "$package/src" copy
sed 's/input\.own(from_json)/DoubleDouble.read(try input.digits())/; s/^fn from_json/pub &/' \
  "$package/src/saving.stet" >copy/src/saving.stet
(warnings "$scratch/copy") | diff /dev/null -
