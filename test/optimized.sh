#!/bin/sh
# Runs scale.stet again as an optimized build, which is what a user ships. Inlining changes how much
# stack each value takes, so its chain of 100,000 helpers could fit in just one of the two builds.
# README.md's safe lengths are checked by hosts.sh.
set -e
mkdir -p tmp
stet build test/scale.stet -o tmp/scale
tmp/scale
