#!/bin/sh
# Takes this version, by UPGRADING.md's steps, from the first one that had SavedNumber. A DoubleDouble
# in bytes takes minutes, so that's left to slow/every_upgrade.sh.
set -eu
. test/lib/upgrading.sh

expect_upgrade f3ce605 star already "$already_in_csv" "$already_elsewhere" "$its_default"
expect_upgrade f3ce605 json as_is "$in_json"
