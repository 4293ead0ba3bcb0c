#!/bin/sh
# Measures the memory of builds and searches, on all cores, and fails if one is further over its
# budget than README.md says. Set PROGRAM to the built program's full path, and pass a folder that
# make_dump.py has filled.
set -eu
cd "$1"
extra_kb=5120

measure() {
  budget_kb=$1
  shift
  env time -o peak -f %M "$PROGRAM" "$@" -i index -m "${budget_kb}K" > /dev/null
  echo "$* with ${budget_kb}K: $(cat peak)K"
  test "$(cat peak)" -le $((budget_kb + extra_kb))
}

for budget_kb in 64 1024 16384 65536; do
  measure "$budget_kb" build dump
  for fragment in s ' that '; do
    measure "$budget_kb" search "$fragment"
    measure "$budget_kb" search --loose "$fragment"
    measure "$budget_kb" search --output hits "$fragment"
  done
done
