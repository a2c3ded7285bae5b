#!/bin/sh
# Times small panels as they come to rest. It runs in the package's folder.
set -eu

out=dist/panels
stet build --lib c cloth.stet -o $out
cc -O2 -Wall -Wextra -Werror -iquote $out hosts/c/panels.c hosts/c/rig.c $out/libcloth.a -pthread -lm -o $out/panels

$out/panels
