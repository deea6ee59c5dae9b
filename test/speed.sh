#!/bin/sh
# Ten million conversions, or samples of a smooth fader, take a few seconds at most when optimized.
set -e
stet build bench/main.stet -o tmp/bench
tmp/bench
