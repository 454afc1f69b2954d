#!/bin/sh
# Runs scale.stet as an optimized build too. Inlining changes how much stack each helper in a chain
# takes, so the longest chain can fit in one build and not in the other.
set -e
mkdir -p tmp
stet build test/scale.stet -o tmp/scale
tmp/scale
