#!/bin/sh
# The package uses integers alone, so it gives the same bits on every machine. Only the tests and
# models/reference.stet may use floating point.
#
# This reads the source and not the machine code, where a compiler may use floats to count zeros.
set -e
if grep -n -E 'F16|F32|F64|_float|float_|to_f32' ./*.stet; then
  echo "the package uses floating point"
  exit 1
fi
