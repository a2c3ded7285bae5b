#!/bin/sh
# Runs the examples for users: hosts/c/banner.c, and those in README.md.
. test/c/build.sh

compile banner hosts/c/banner.c hosts/c/picture.c
$out/banner $out/banner.ppm >$out/banner.txt
grep -q 'of 864 triangles, is still pinned, but has left piece 0' $out/banner.txt  # It parts in half.
test "$(grep -c 'the seam opens' $out/banner.txt)" = 25
grep -q 'the cloth tears' $out/banner.txt
test -s $out/banner.ppm

# The README's examples have to work as they're written.
compile_example() {
  awk -v wanted="$1" '/^```/ { inside = $0 == "```c" && ++seen == wanted; next } inside' README.md >$out/example.c
  compile example $out/example.c
}

compile_example 1
$out/example | grep -q 'piece 1 has separated'

compile_example 2
$out/example >$out/example.txt
test "$(grep -c 'a stitch pops' $out/example.txt)" = 25
test "$(wc -l <$out/example.txt)" -eq 25

compile_example 3
$out/example >$out/example.txt
grep -q ': 8[0-9][0-9] triangles blow away' $out/example.txt  # That's about half of the banner.
awk '$2 + 0 <= 60 || (/rips/ && ($5 < 0.68 || $5 > 0.76)) { exit 1 }' $out/example.txt  # Just burnt cloth rips.
