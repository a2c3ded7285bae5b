#!/bin/sh
# Lets spheres that are chosen at random appear in default flags.
. test/c/build.sh

compile_test appearing
printf '%s\n' '12 0' '12 12' | xargs -L 1 -P 2 $out/appearing flags
