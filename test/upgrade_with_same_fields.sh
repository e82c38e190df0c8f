#!/bin/sh
# Takes this version in projects that keep their fields as they are, and only need a `stet accept`.
# slow/every_upgrade.sh tries the other versions and formats, including those that take minutes.
set -eu
. test/lib/upgrading.sh

expect_upgrade c346a73 record as_is "$in_bytes" "$in_json"
expect_upgrade 1ec21d4 record+total as_is "$in_bytes" "$in_json" "$first_total"
expect_upgrade 95bb6fe record as_is "$in_bytes" "$in_json"
expect_upgrade f3ce605 json as_is "$in_json"
expect_upgrade f3ce605 star already "$already_in_csv" "$already_elsewhere" "$its_default"
