#!/bin/sh
# The built demo prints the meters that are in demo.txt.
set -e
stet build demo/main.stet -o tmp/demo
tmp/demo > tmp/demo.txt
diff test/demo.txt tmp/demo.txt
