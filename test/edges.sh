#!/bin/sh
# Built loops and slices are right at the ends of each range, in any lane, with and without AVX-512.
set -e
stet build checks/edges.stet -o tmp/edges
tmp/edges
stet build checks/edges.stet --no-avx512 -o tmp/edges
tmp/edges
