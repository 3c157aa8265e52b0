#!/bin/sh
set -e

# This needs an optimized build. A development build tests all of an IdMap on each insert.
mkdir -p tmp
stet build bench/large_loads.stet -o tmp/large_loads
tmp/large_loads
