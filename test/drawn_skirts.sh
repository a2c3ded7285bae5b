#!/bin/sh
# Hangs default skirts and capes that are drawn at random. It runs in the package's folder.
set -eu

out=dist/drawn_skirts
stet build --lib c cloth.stet -o $out
cc -O2 -Wall -Wextra -Werror -iquote $out hosts/c/skirts.c hosts/c/rig.c $out/libcloth.a -pthread -lm -o $out/skirts

printf '%s\n' '20 0' '20 20' | xargs -L 1 -P 2 $out/skirts
