#!/bin/sh
# Draws default curtains in still air. It runs in the package's folder.
set -eu

out=dist/curtains
stet build --lib c cloth.stet -o $out
cc -O2 -Wall -Wextra -Werror -iquote $out hosts/c/curtains.c hosts/c/rig.c $out/libcloth.a -pthread -lm -o $out/curtains
$out/curtains
