#!/bin/sh
# Stores, checks and restores ten million records, each in a new process. Run it from the project's
# top, with 5 GB free in the temporary folder.
set -e
FOLDER=$(mktemp -d)
export FOLDER
trap 'rm -rf "$FOLDER"' EXIT
stet build test/archive.stet -o tmp/archive
for step in store check restore; do tmp/archive $step; done
