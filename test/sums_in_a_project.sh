#!/bin/sh
# Builds and releases small programs that use the sums, each in a project of its own.
set -eu
. test/lib/user_project.sh
expect_each_to_ship test/programs/sums/*.stet.in
