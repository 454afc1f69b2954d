#!/bin/sh
# Runs the tests of chains as JavaScript and as Wasm.
set -e
stet test tests/chains.tests --js
stet test tests/chains.tests --wasm
