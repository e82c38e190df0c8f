#!/bin/sh
# Adds the package to a new program, as a user would. `must not panic` leaves out the code that only
# makes the tables, but a user is still told of any guard there.
set -eu
package=$(pwd)
program=$(mktemp -d)
trap 'rm -rf "$program"' EXIT
cd "$program"

stet new . tool empty >/dev/null
stet add "$package" local/doubledouble >added.txt 2>&1 || { cat added.txt; exit 1; }
if grep -E 'could panic|calls? of .panic.|may not terminate' added.txt; then exit 1; fi
