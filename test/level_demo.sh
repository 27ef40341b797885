#!/bin/sh
# README.md shows this demo, whose comments say what it prints.
set -e
want="(536870912, 536870912, -536870912, -536870912)
-63 true"
got=$(stet run demo/level.stet)
[ "$got" = "$want" ] || { echo "demo/level.stet printed $got"; exit 1; }
