#!/bin/sh
# Takes this version, by UPGRADING.md's steps, in a project that saved a large number as CSV and then
# changes its field to a SavedNumber.
set -eu
. test/lib/upgrading.sh

expect_upgrade 95bb6fe star changed "$changed_in_rows" "$changed_in_json" "$its_default"
