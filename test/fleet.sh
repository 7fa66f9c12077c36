#!/bin/sh
# Runs ten thousand robots through the built benchmark, which fails unless every action ends once.
set -e

stet build bench/main.stet -o tmp/bench
tmp/bench 10000 2000 > tmp/bench.txt
cat tmp/bench.txt
grep -qx '10000 robots, 5 bytes each' tmp/bench.txt
grep -Eqx '[0-9]{7} started, [0-9]{7} finished, [0-9]{6} canceled' tmp/bench.txt
