#!/bin/sh
# Takes this version, by UPGRADING.md's steps, from each earlier one and with each way of saving. Run
# it from the package's folder. It takes over an hour, or you can name just some of the versions.
set -eu
. test/lib/upgrading.sh

for version in ${*:-$versions}; do
  if [ $version = e1cd7a6 ]; then
    for program in json csv store sql; do expect_upgrade $version $program as_is; done
    for program in json csv store sql star untagged; do expect_upgrade $version $program already; done
    expect_upgrade $version record+total+sun as_is
    continue
  fi

  expect_upgrade $version json as_is "$in_json"
  expect_upgrade $version json changed "$changed_in_json"
  expect_upgrade $version store changed "$changed_in_bytes"
  expect_upgrade $version sql changed "$changed_in_rows"
  case $version in
    f1154b8 | 7e2b617)
      expect_upgrade $version csv as_is "$in_early_csv"
      expect_upgrade $version csv changed "$in_early_csv"
      expect_upgrade $version star changed "$in_early_csv" "$changed_in_json" "$its_default"
      ;;
    *)
      expect_upgrade $version csv as_is "$in_rows"
      expect_upgrade $version csv changed "$changed_in_rows"
      expect_upgrade $version star changed "$changed_in_rows" "$changed_in_json" "$its_default"
      ;;
  esac

  case $version in
    f3ce605)
      expect_upgrade $version csv already "$already_in_csv"
      expect_upgrade $version store already "$already_elsewhere"
      expect_upgrade $version sql already "$already_elsewhere"
      expect_upgrade $version untagged already "$already_elsewhere" "$its_default"
      ;;
    *) expect_upgrade $version untagged changed "$changed_in_json" "$its_default" ;;
  esac

  case $version in
    f1154b8 | 7e2b617 | c346a73 | 03cf883) ;;
    1ec21d4) expect_upgrade $version record+total as_is "$in_bytes" "$in_json" "$first_total" ;;
    f3ce605) expect_upgrade $version record+total+sun as_is "Star: $already_in_csv" "$in_bytes" "$in_json" ;;
    *) expect_upgrade $version record+total as_is "$in_bytes" "$in_json" ;;
  esac

  expect_upgrade $version record as_is "$in_bytes" "$in_json"
  expect_upgrade $version store as_is "$in_bytes"
  expect_upgrade $version sql as_is "$in_rows"
done
