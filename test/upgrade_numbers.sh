#!/bin/sh
# Takes this version, by UPGRADING.md's steps, in projects that saved numbers with earlier ones.
# slow/every_upgrade.sh tries the other versions and formats.
set -eu
. test/lib/upgrading.sh

expect_upgrade c346a73 record as_is "$in_bytes" "$in_json"
expect_upgrade 95bb6fe record as_is "$in_bytes" "$in_json"
expect_upgrade 1ec21d4 record+total as_is "$in_bytes" "$in_json" "$first_total"
