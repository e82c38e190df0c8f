#!/bin/sh
# Takes this version in a project that recorded a total at 1ec21d4, by the step in UPGRADING.md.
#
# The other checks of upgrades take their earlier versions from git, and are skipped in a copy that
# has no history. This one runs there too, since it only needs test/programs/first_record. That's
# what `stet accept` wrote for the same program at 1ec21d4.
set -eu
. test/lib/upgrading.sh
words=$(words_for 1ec21d4 "$first_total")

enter_new_project "$package/test/programs/sums/resume.stet.in"
cp -r "$package/test/programs/first_record" saved
quietly stet accept $words
expect_build_and_release
