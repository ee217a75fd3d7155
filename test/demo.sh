#!/bin/sh
# Builds the demo, and runs its tests. It runs in the package's folder.
set -eu

out=dist/test/demo
. test/build.sh

link demo/*.c -o $out/search
python3 test/demo_cases.py $out/search
python3 test/demo_manuals.py $out/search
