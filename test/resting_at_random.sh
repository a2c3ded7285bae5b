#!/bin/sh
# Hangs default skirts and capes that are chosen at random.
. test/c/build.sh

compile_test resting
printf '%s\n' '20 0' '20 20' | xargs -L 1 -P 2 $out/resting
