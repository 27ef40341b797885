#!/bin/sh
# The pinned bits mustn't depend on how the package is compiled, or for what.
set -e
for build in --optimized --wasm --js; do
  stet test "$build" tests/boards.tests
done
