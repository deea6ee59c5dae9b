#!/bin/sh
# Callers' loops and the slice forms are built as vector code. A guard, a branch or a missing
# `inline` can make them about six times slower, and leave every answer right.
#
# This reads the machine code and doesn't time it, so it doesn't matter how busy the machine is, or
# whether it has AVX-512.
set -e
if [ "$(uname -m)" != x86_64 ]; then
  echo "it reads x86-64 code" > "${SKIP_FILE:-/dev/stderr}"
  exit 0
fi

# Reads `stet asm`, where each loop has a line like "- 327 instructions, 317 on 512-bit vectors".
# Some loop has to be mostly on the widest vectors, and none may be scalar, apart from those that
# finish a vector loop's last few items.
is_vector_code() {
  awk -v width="$1-bit" '
    /^Outside any loop/ { exit }
    $1 == "-" && $3 ~ /^instruction/ {
      if ($6 == width && 2 * $4 > $2) { wide = 1 }
      if (/not vectorized/ || !/-bit vectors|leaves over/) { scalar = 1 }
    }
    END { exit scalar || !wide }
  '
}

# Takes a program's file, and then the functions to look at.
check() {
  source=$1
  shift
  stet build "$source" -o tmp/vectors-512
  stet build "$source" --no-avx512 -o tmp/vectors-256
  for name in "$@"; do
    for width in 512 256; do
      stet asm "$name" "tmp/vectors-$width" > tmp/vectors.txt
      if ! is_vector_code $width < tmp/vectors.txt; then
        cat tmp/vectors.txt
        echo "$name, in $source, isn't $width-bit vector code"
        exit 1
      fi
    done
  done
}

check checks/edges.stet each_to_decibels each_to_gain each_metered each_applied
check load/main.stet convert_each play gains_to_decibels decibels_to_gains
