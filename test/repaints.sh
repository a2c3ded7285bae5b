#!/bin/sh
# Repaints banners that are pulled and flown. It runs in the package's folder.
set -eu

out=dist/repaints
stet build --lib c cloth.stet -o $out
cc -O2 -Wall -Wextra -Werror -iquote $out hosts/c/repaints.c hosts/c/rig.c $out/libcloth.a -pthread -lm -o $out/repaints
$out/repaints
