#!/bin/sh
# Follows README.md's steps in a new project, and compares the third run with what it shows.
set -e
package=$PWD
scratch=$(mktemp -d)
trap 'rm -rf "$scratch"' EXIT

# Prints README.md's block of this language.
block() { sed -n '/^```'"$1"'$/,/^```$/p' "$package/README.md" | grep -v '^```'; }

cd "$scratch"
stet new app tool empty
cd app

# This installs the package, and then fails because it isn't trusted yet.
stet add "$package" you/snaptable || grep '^package you/snaptable' package.stet
sed -i 's|^package you/snaptable.*|& trusted|; s|^limits src/main.stet|&\n  may edit backups|' package.stet
block stet > src/main.stet
for _ in 1 2 3; do stet run > printed; done
block text | diff - printed

# The demo, which has tests of its own, is the same program apart from its heading and imports.
sed '1,2d; s|^import snaptable|import you/snaptable|' "$package/demo/restart/main.stet" | diff - src/main.stet
