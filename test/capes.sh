#!/bin/sh
# Starts default capes partly inside spheres. It runs in the package's folder.
set -eu

out=dist/capes
stet build --lib c cloth.stet -o $out
cc -O2 -Wall -Wextra -Werror -iquote $out hosts/c/capes.c hosts/c/rig.c $out/libcloth.a -pthread -lm -o $out/capes
$out/capes
