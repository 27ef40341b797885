#!/bin/sh
# Hours of samples would take a minute without an optimized build.
set -e
folder=$(mktemp -d)
trap 'rm -r "$folder"' EXIT
stet build tests/long_run.stet -o "$folder/long_run"
"$folder/long_run"
