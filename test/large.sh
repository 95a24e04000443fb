#!/bin/sh
# Runs a large lottery through an optimized build, from the draw to the audit.
set -e
mkdir -p tmp
stet build bench/main.stet -o tmp/bench
tmp/bench 100000 1000 >tmp/bench.txt
cat tmp/bench.txt
grep -qx '100000 accounts, 10000 won, 10000 winners after audit' tmp/bench.txt
