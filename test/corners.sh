#!/bin/sh
# Flies default banners from corners that move a little. It runs in the package's folder.
set -eu

out=dist/corners
stet build --lib c cloth.stet -o $out
cc -O2 -Wall -Wextra -Werror -iquote $out hosts/c/corners.c hosts/c/rig.c $out/libcloth.a -pthread -lm -o $out/corners

printf '%s\n' '18 0' '18 18' | xargs -L 1 -P 2 $out/corners
$out/corners
