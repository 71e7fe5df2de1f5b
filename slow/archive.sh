#!/bin/sh
# Stores, checks, restores and trims ten million records, each in a new process. Run it from the
# project's top, with 9 GB free in the temporary folder.
set -e
FOLDER=$(mktemp -d)
export FOLDER
trap 'rm -rf "$FOLDER"' EXIT
stet build test/archive.stet -o tmp/archive
for step in store check restore store-more trim; do tmp/archive $step; done
