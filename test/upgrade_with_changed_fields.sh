#!/bin/sh
# Takes this version in projects that also change their fields to SavedNumber, by step 2 of
# UPGRADING.md.
set -eu
. test/lib/upgrading.sh

expect_upgrade 95bb6fe star changed "$changed_in_rows" "$changed_in_json" "$its_default"
expect_upgrade 95bb6fe untagged changed "$changed_in_json" "$its_default"
