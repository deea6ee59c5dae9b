#!/bin/sh
# Ten seconds of the load have the checksum that they had before any tuning. In a build, the calls
# that convert one value become vector code, which no other test runs.
set -e
stet build load/main.stet -o tmp/load
test "$(tmp/load 1000)" = "checksum 1218492901"
stet build load/main.stet --no-avx512 -o tmp/load
test "$(tmp/load 1000)" = "checksum 1218492901"
