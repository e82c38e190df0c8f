#!/bin/sh
# Copies each of README.md's examples into a new project, and builds, releases and runs it.
set -eu
. test/lib/user_project.sh

awk -v folder="$scratch" '
  /^```stet/ { file = folder "/readme-line-" NR ".stet"; next }
  /^```/ { file = "" }
  file { print >file }
' README.md

expect_each_to_ship "$scratch"/readme-line-*.stet
