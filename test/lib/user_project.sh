# Helpers for the scripts that use the package as its users do, from a project of their own.
#
# In a program that they're given, each `Console.print` ends with a comment that has what it prints.
# Those in test/programs/ end in .in, so that stet doesn't take them for parts of this package.
package=$(pwd)
scratch=$(mktemp -d)
trap 'rm -rf "$scratch"' EXIT

# Runs a command, and only shows its output if it fails.
quietly() {
  output=$("$@" 2>&1) || { printf '%s\n' "$output"; return 1; }
}

# Makes a project whose program is the file $1, and goes into it. It's a tool unless $2 is
# "server", and adds this package unless $3 is the folder of another version.
enter_new_project() {
  cd "$(mktemp -d -p "$scratch")" &&
    quietly stet new . "${2:-tool}" empty &&
    quietly stet add "${3:-$package}" local/doubledouble &&
    cp "$1" src/main.stet
}

# Fails unless the project that we're in builds and releases, and both print what its comments show.
expect_build_and_release() {
  sed -n 's|.*Console\.print(.*)  // ||p' src/main.stet >expected.txt
  quietly stet build && tmp/main >built.txt && diff expected.txt built.txt &&
    quietly stet release && out/main >released.txt && diff expected.txt released.txt
}

# Tries each file in a new project, and fails if any of them did.
expect_each_to_ship() {
  status=0
  for program; do
    (
      enter_new_project "$(realpath "$program")" || exit

      # Stet has such a program record what it saves as bytes, whichever packages it uses.
      if grep -q '^import bytes' src/main.stet && grep -q '^data .* is ' src/main.stet; then
        quietly stet accept || exit
      fi

      expect_build_and_release
    ) || { echo "FAILED: $(basename "$program")"; status=1; }
  done

  return $status
}
