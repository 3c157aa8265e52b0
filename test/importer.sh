#!/bin/sh
set -e

# Follows README.md's first program, commands and all, as a user would. An importer proves the
# guards again for its own payload type, which the other tests can't show.
package=$PWD
folder=$(mktemp -d)
trap 'rm -rf "$folder"' EXIT

# Prints one of README.md's blocks of code, counting from 1.
block() {
  awk -v wanted="$1" '/^```/ { fence += 1; next } fence == 2 * wanted - 1' "$package/README.md"
}

cd "$folder"
ln -s "$package" cmdqueue
eval "$(block 1)"
block 2 > src/main.stet
eval "$(block 3)" > "$folder/printed.txt"
block 4 | diff - "$folder/printed.txt"

# A build keeps a guard that it can't prove, but a release refuses it.
stet release
