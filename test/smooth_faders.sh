#!/bin/sh
# Built smooth faders and nudges agree with the plain ones, with and without AVX-512.
set -e
stet build checks/smooth_faders.stet -o tmp/smooth_faders
tmp/smooth_faders
stet build checks/smooth_faders.stet --no-avx512 -o tmp/smooth_faders
tmp/smooth_faders
