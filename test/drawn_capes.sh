#!/bin/sh
# Lets spheres that are drawn at random appear in default cloth. It runs in the package's folder.
set -eu

out=dist/drawn_capes
stet build --lib c cloth.stet -o $out
cc -O2 -Wall -Wextra -Werror -iquote $out hosts/c/capes.c hosts/c/rig.c $out/libcloth.a -pthread -lm -o $out/capes

printf '%s\n' '40 0' '40 40' | xargs -L 1 -P 2 $out/capes
