#!/bin/sh
# Builds the library for C, and runs the programs that call it. It runs in the package's folder.
set -eu

stet build --lib c cloth.stet -o dist/c

compile() {
  name=$1
  shift
  cc -O2 -Wall -Wextra -Werror -iquote dist/c "$@" dist/c/libcloth.a -pthread -lm -o "dist/$name"
}

compile banner hosts/c/banner.c hosts/c/picture.c
dist/banner dist/banner.ppm >dist/banner.txt
grep -q 'of 864 triangles, is still pinned, but has left piece 0' dist/banner.txt  # It parts in half.
test "$(grep -c 'the seam opens' dist/banner.txt)" = 25
grep -q 'the cloth tears' dist/banner.txt
test -s dist/banner.ppm

compile checks hosts/c/checks.c
dist/checks 33
dist/checks 129

# The README's examples have to work as they're written.
compile_example() {
  awk -v wanted="$1" '/^```/ { inside = $0 == "```c" && ++seen == wanted; next } inside' README.md >dist/example.c
  compile example dist/example.c
}

compile_example 1
dist/example | grep -q 'piece 1 has separated'

compile_example 2
dist/example >dist/example.txt
test "$(grep -c 'a stitch pops' dist/example.txt)" = 25
test "$(wc -l <dist/example.txt)" -eq 25

compile_example 3
dist/example >dist/example.txt
grep -q ': 8[0-9][0-9] triangles blow away' dist/example.txt  # That's about half of the banner.
awk '$2 + 0 <= 60 || (/rips/ && ($5 < 0.68 || $5 > 0.76)) { exit 1 }' dist/example.txt  # Just burnt cloth rips.
