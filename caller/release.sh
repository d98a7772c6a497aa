#!/bin/sh
# Releases the program on standard input as a user would, from a new folder that has just added the
# package, and prints what it prints. Such a release proves the claims that the program relies on
# again, and can fail although the package's own proofs pass. Run this from the package's folder.
set -eu
package=$PWD
folder=$(mktemp -d)
trap 'rm -rf "$folder"' EXIT

cd "$folder"
mkdir src
cat > src/main.stet
cp "$package/package.stet" .
stet add "$package" bio/fisher >&2

# The cache has proofs that a user's machine wouldn't, and other scripts are being timed beside this.
nice stet release --fresh >&2
out/main
