#!/bin/sh
# Pulls and flies default banners that are painted and sewn. It runs in the package's folder.
set -eu

out=dist/seams
stet build --lib c cloth.stet -o $out
cc -O2 -Wall -Wextra -Werror -iquote $out hosts/c/seams.c hosts/c/rig.c $out/libcloth.a -pthread -lm -o $out/seams
$out/seams
