#!/bin/sh
# Hangs default banners in winds that are drawn at random. It runs in the package's folder.
set -eu

out=dist/winds
stet build --lib c cloth.stet -o $out
cc -O2 -Wall -Wextra -Werror -iquote $out hosts/c/winds.c hosts/c/rig.c $out/libcloth.a -pthread -lm -o $out/winds

printf '%s\n' 0 30 | xargs -n 1 -P 2 $out/winds 150 30

# These two gales, one down a pole and one up it, tore the banner when it had 40 substeps.
printf '%s\n' 407 568 | xargs -n 1 -P 2 $out/winds 150 1

printf '%s\n' 0 10 | xargs -n 1 -P 2 $out/winds --sewn 150 10
