#!/bin/sh
# Pinches default banners between two spheres. It runs in the package's folder.
set -eu

out=dist/pinches
stet build --lib c cloth.stet -o $out
cc -O2 -Wall -Wextra -Werror -iquote $out hosts/c/pinches.c hosts/c/rig.c $out/libcloth.a -pthread -lm -o $out/pinches
$out/pinches
