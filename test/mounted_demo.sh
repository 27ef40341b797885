#!/bin/sh
# README.md shows this demo, whose comment says what it prints.
set -e
got=$(stet run demo/mounted.stet)
[ "$got" = "0 1000 0 true" ] || { echo "demo/mounted.stet printed $got"; exit 1; }
