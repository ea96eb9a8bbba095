#!/bin/sh
# Runs the built program, $PROGRAM, on recordings of their real size. It starts in an empty folder.
set -eu

examples=$(dirname "$0")/../examples

"$PROGRAM" stress "$examples/aba.json" > recorded
grep -q '^# 1,000 operations' recorded
