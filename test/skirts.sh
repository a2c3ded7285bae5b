#!/bin/sh
# Hangs default skirts in still air. It runs in the package's folder.
set -eu

out=dist/skirts
stet build --lib c cloth.stet -o $out
cc -O2 -Wall -Wextra -Werror -iquote $out hosts/c/skirts.c hosts/c/rig.c $out/libcloth.a -pthread -lm -o $out/skirts
$out/skirts
