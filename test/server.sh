#!/bin/sh
# Sends numbers to a server in a project of its own, since a package can't import `server`.
set -eu
. test/lib/user_project.sh

enter_new_project "$package/test/programs/server/main.stet.in" server
cp "$package/test/programs/server/main.tests.in" src/main.tests
quietly stet test
