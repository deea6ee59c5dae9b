#!/bin/sh
# Every possible input, in both directions, is within the stated error and in order.
set -e
stet build sweep/main.stet -o tmp/sweep
tmp/sweep
