#!/bin/sh
# Hangs, flies, snags and hits a banner of the default material. It runs in the package's folder.
set -eu

out=dist/defaults
stet build --lib c cloth.stet -o $out
cc -O2 -Wall -Wextra -Werror -iquote $out hosts/c/defaults.c hosts/c/rig.c $out/libcloth.a -pthread -lm -o $out/defaults

printf '%s\n' rising alternating | xargs -n 1 -P 2 $out/defaults
