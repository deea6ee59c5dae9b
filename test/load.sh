#!/bin/sh
# Ten seconds of the load have the checksum that they had before any tuning.
set -e
stet build load/main.stet -o tmp/load
test "$(tmp/load 1000)" = "checksum 1218492901"
stet build load/main.stet --no-avx512 -o tmp/load
test "$(tmp/load 1000)" = "checksum 1218492901"
