#!/bin/sh
# Runs the optimized package on a real file: 256 MiB of noise, and then 128 GiB of sparse zeros.
set -e
out=$(mktemp -d)
trap 'rm -r "$out"' EXIT
stet build bench/main.stet -o "$out/bench"
"$out/bench" 256 128
