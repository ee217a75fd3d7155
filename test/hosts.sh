#!/bin/sh
# Builds and runs the tests that are written in C. It runs in the package's folder.
set -eu

out=dist/test/hosts
. test/build.sh

link test/host_tests.c -o $out/host_tests
$out/host_tests

link test/range_tests.c -o $out/range_tests
$out/range_tests
