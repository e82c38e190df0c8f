# Helpers for the scripts that take this version in a project that began with an earlier one. The
# earlier versions come from git's history.
. test/lib/user_project.sh

if ! git cat-file -e c346a73 2>/dev/null; then
  echo "this copy has no history to take the earlier versions from" >"${SKIP_FILE:-/dev/stderr}"
  exit 0
fi

# Makes a project that has run and recorded test/programs/upgrades/$2 with version $1, and has then
# added this version.
enter_old_project() {
  old=$(mktemp -d -p "$scratch")
  git archive "$1" | tar -x -C "$old"
  enter_new_project "$package/test/programs/upgrades/$2.stet.in" tool "$old" &&
    sed -i 's/^limits .*/&\n  may edit data/' package.stet &&
    quietly stet accept && quietly stet run && [ -d data ] &&
    quietly stet add "$package" local/doubledouble
}
