# Helpers for the scripts that take this version in a project that began with an earlier one, by the
# steps in UPGRADING.md.
. test/lib/user_project.sh

# The earlier versions, oldest first. A new one goes at the end, once it has landed.
versions='f1154b8 7e2b617 c346a73 03cf883 1ec21d4 7a9653d 95bb6fe f3ce605 e1cd7a6'

# Prints the cell of UPGRADING.md's table that's in the row $2, and in the column for version $1.
# That column's heading is "From" and the version, or "From before" and a later one.
cell_for() {
  awk -F' *[|] *' -v version="$1" -v later="${versions#*"$1"}" -v row="$2" '
    $2 == "What your type holds" {
      for (i = NF - 1; i > 2; i--) {
        named = $i
        if (sub(/^From before /, "", named) ? index(later, named) : named == "From " version) column = i
      }
    }
    $2 == row && column { cell = $column }
    END { if (cell == "") exit 1; print cell }
  ' "$package/UPGRADING.md" || { echo "UPGRADING.md has no words from $1 for: $2" >&2; return 1; }
}

# Prints the words for `stet accept` from version $1, with each word once. The other arguments are
# the table's rows. A row is for the type `State`, unless it begins with another, as in "Star: ".
words_for() (
  version=$1 words=
  shift
  for row; do
    case $row in *': '*) type=${row%%: *} ;; *) type=State ;; esac
    cell=$(cell_for "$version" "${row#*: }") || exit
    words="$words $(echo "$cell" | cut -d'`' -f2 | sed "s/State/$type/")"
  done

  printf '%s\n' $words | awk '!seen[$0]++' | paste -sd' '
)

# Prints the program $1 in test/programs/upgrades/. A line that ends in a tag, such as "// +total", is
# left out unless the name asks for it, as record+total does.
program_named() {
  awk -v name="$1" '
    !match($0, /  \/\/ [+][a-z]+$/) { print; next }
    index(name, substr($0, RSTART + 5)) { print substr($0, 1, RSTART - 1) }
  ' "$package/test/programs/upgrades/${1%%+*}.stet.in"
}

# Changes the program's fields to SavedNumber. A line that begins with "// now: " takes the place of
# the one above it, as a user's edit would.
take_step_2() {
  sed -i 'N; s|.*\n\( *\)// now: |\1|; P; D' src/main.stet
}

# Tries the steps from version $1, in a project that has run and recorded the program named $2.
# The other arguments are its rows in the table, after $3, which is
#   as_is    to leave the program as it is,
#   changed  to take step 2 along with this version, or
#   already  to have taken step 2 with the earlier one.
# With no rows, this version has to be taken without a `stet accept`.
#
# The earlier version comes from git's history, so that its own code writes the files and the record.
expect_upgrade() (
  if ! git cat-file -e "${versions%% *}" 2>/dev/null; then
    echo "this copy has no history to take the earlier versions from" >"${SKIP_FILE:-/dev/stderr}"
    exit 0
  fi

  version=$1 program=$2 fields=$3
  shift 3
  if [ "$program" = store ]; then kind=server; else kind=tool; fi
  old=$(mktemp -d -p "$scratch")
  git archive "$version" | tar -x -C "$old"
  program_named "$program" >"$scratch/main.stet"

  words=$(words_for "$version" "$@") &&
    enter_new_project "$scratch/main.stet" $kind "$old" &&
    { [ $kind = server ] || sed -i 's/^limits .*/&\n  may edit data/' package.stet; } &&
    { [ "$fields" != already ] || take_step_2; } &&
    quietly stet accept && quietly stet run && [ -d data ] &&
    quietly stet add "$package" local/doubledouble &&
    { [ "$fields" != changed ] || take_step_2; } &&
    { [ $# = 0 ] || quietly stet accept $words; } &&
    expect_build_and_release ||
    { echo "FAILED: $program ($fields) from $version"; exit 1; }
)

# The table's rows, by their words.
in_bytes='A `DoubleDouble` in bytes or a store'
in_json='A `DoubleDouble` in JSON'
in_rows='A `DoubleDouble` in CSV or an SQL row'
changed_in_bytes='A number that step 2 changed, in bytes or a store'
changed_in_json='A number that step 2 changed, in JSON'
changed_in_rows='A number that step 2 changed, in CSV or an SQL row'
already_in_csv='What was already a `SavedNumber`, in CSV'
already_elsewhere='What was already a `SavedNumber`, anywhere else'
its_default='A default for any number, except in a store or an SQL row'
in_early_csv='Any number in CSV that was recorded before c346a73'
first_total='A total that was recorded at 1ec21d4'
