#!/bin/sh
# Ten million conversions take a few seconds at most, in an optimized build.
set -e
stet build bench/main.stet -o tmp/bench
tmp/bench
