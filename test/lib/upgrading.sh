# Helpers for the scripts that take this version in a project that began with an earlier one. The
# earlier versions come from git's history.
. test/lib/user_project.sh

if ! git cat-file -e c346a73 2>/dev/null; then
  echo "this copy has no history to take the earlier versions from" >"${SKIP_FILE:-/dev/stderr}"
  exit 0
fi

# Makes a project that has run and recorded test/programs/upgrades/$2 with version $1, and has then
# added this version.
enter_old_project() {
  old=$(mktemp -d -p "$scratch")
  git archive "$1" | tar -x -C "$old"
  if [ "$2" = store ]; then kind=server; else kind=tool; fi
  enter_new_project "$package/test/programs/upgrades/$2.stet.in" $kind "$old" &&
    { [ $kind = server ] || sed -i 's/^limits .*/&\n  may edit data/' package.stet; } &&
    quietly stet accept && quietly stet run && [ -d data ] &&
    quietly stet add "$package" local/doubledouble
}

# Tries README.md's steps from version $1, for the program $2. The other arguments are its rows in
# README.md's table. A line of the program that begins with "// now: " takes the place of the one
# above it, as a user's edit would.
expect_upgrade() (
  version=$1 program=$2
  shift 2
  words=$(words_for "$@") && enter_old_project "$version" "$program" &&
    sed -i 'N; s|.*\n\( *\)// now: |\1|; P; D' src/main.stet &&
    quietly stet accept $words && expect_build_and_release ||
    { echo "FAILED: $program from $version"; exit 1; }
)

in_bytes="A number in bytes or a store"
in_json="A number in JSON"
as_saved_number='A number that step 2 made a `SavedNumber`'
its_default="A default for such a number"
in_early_csv="A number in CSV that was recorded before c346a73"
in_csv="A number in CSV that was recorded since then"
in_sql="A number in an SQL row"
first_total="A total that was recorded at 1ec21d4"
