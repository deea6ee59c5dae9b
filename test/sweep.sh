#!/bin/sh
# Every possible input, in both directions, is within the stated error and in order, whether it's
# converted in a slice or in a plain loop.
set -e
stet build checks/sweep.stet -o tmp/sweep
tmp/sweep
