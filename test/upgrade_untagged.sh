#!/bin/sh
# Takes this version, by UPGRADING.md's steps, in a project that has to change to SavedNumber.
set -eu
. test/lib/upgrading.sh

expect_upgrade 95bb6fe untagged changed "$changed_in_json" "$its_default"
