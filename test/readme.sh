#!/bin/sh
# Runs README.md's C program, which has to print what that page shows. It runs in the package's folder.
set -eu

out=dist/test/readme
. test/build.sh

# Prints the fenced block that's in this language.
block() {
  awk -v fence='```'"$1" '$0 == "```" { is_inside = 0 } is_inside; $0 == fence { is_inside = 1 }' README.md
}

block c >$out/example.c
link -iquote demo $out/example.c demo/viewer.c demo/index.c demo/manual_file.c demo/text.c -o $out/example
$out/example >$out/printed
block text | diff -u - $out/printed
