#!/bin/sh
# Takes this version from e1cd7a6, with no `stet accept`. This fails if a change to the package
# touches what users have recorded of it. slow/every_upgrade.sh tries the other formats.
set -eu
. test/lib/upgrading.sh

expect_upgrade e1cd7a6 record+total+sun as_is
