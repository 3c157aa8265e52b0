#!/bin/sh
set -e

# Adds the package to a new program, as a user would, and runs README.md's example there. An
# importer proves the guards again for its own payload type, which the other tests can't show.
package=$PWD
program=$(mktemp -d)
trap 'rm -rf "$program"' EXIT

cd "$program"
mkdir src
cp "$package/package.stet" .
awk '/^```/ { fence += 1; next } fence == 1' "$package/README.md" > src/main.stet
awk '/^```/ { fence += 1; next } fence == 3' "$package/README.md" > expected.txt
stet add "$package" flight/cmdqueue
stet build src/main.stet -o example
./example | diff expected.txt -

# A build keeps a guard that it can't prove, but a release refuses it.
stet release
