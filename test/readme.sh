#!/bin/sh
# Each example in README.md prints what the comments on its `Console.print` lines say.
set -e
mkdir -p tmp/readme
count=$(grep -c '^```stet$' README.md)
for n in $(seq "$count"); do
  example=tmp/readme/example_$n

  # Inside its own folder, the package is imported without a scope.
  awk -v n="$n" '/^```/ { inside = /stet/ && ++seen == n; next } inside' README.md |
    sed 's|^import audio/|import |' > "$example.stet"
  sed -n 's|.*Console\.print.*  // ||p' "$example.stet" > "$example.expected"
  stet run "$example.stet" > "$example.printed"
  diff "$example.expected" "$example.printed"
done
