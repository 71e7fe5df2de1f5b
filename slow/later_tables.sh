#!/bin/sh
# Compares later tables' memory with the first's, in stripes from 16 KiB to 76 MiB. Run it from the
# project's top.
set -e
FOLDER=$(mktemp -d)
export FOLDER
trap 'rm -rf "$FOLDER"' EXIT
stet build test/later_tables.stet -o tmp/later_tables
failures=0
for records in 270000 1050000 4200000 6830000 10000000; do
  for stripes in 8 16 32 64 128 256 512 1024; do
    rm -f "$FOLDER"/*
    for first in new restored; do
      tmp/later_tables $records $stripes || failures=$((failures + 1))
    done
  done
done
echo "$failures runs failed"
[ $failures = 0 ]
