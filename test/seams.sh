#!/bin/sh
# Pulls, flies and shoots cloths that are painted and sewn. It runs in the package's folder.
set -eu

out=dist/seams
stet build --lib c cloth.stet -o $out
cc -O2 -Wall -Wextra -Werror -iquote $out hosts/c/seams.c hosts/c/rig.c $out/libcloth.a -pthread -lm -o $out/seams
$out/seams

cc -O2 -Wall -Wextra -Werror -iquote $out hosts/c/quilt.c hosts/c/rig.c $out/libcloth.a -pthread -lm -o $out/quilt
$out/quilt 32
