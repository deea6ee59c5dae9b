#!/bin/sh
# The sweep again, on the code that a processor without AVX-512 runs. It takes about a minute on
# four cores, so the gate leaves it out. Run it from the project's top after changing a conversion.
set -e
stet build checks/sweep.stet --no-avx512 -o tmp/sweep-no-avx512
tmp/sweep-no-avx512
