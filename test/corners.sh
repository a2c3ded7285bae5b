#!/bin/sh
# Flies default banners from corners that move a little. It runs in the package's folder.
set -eu

out=dist/corners
stet build --lib c cloth.stet -o $out
cc -O2 -Wall -Wextra -Werror -iquote $out hosts/c/corners.c hosts/c/rig.c $out/libcloth.a -pthread -lm -o $out/corners
$out/corners
