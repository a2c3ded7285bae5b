#!/bin/sh
# Lets spheres that are chosen at random appear in default cloth.
. test/c/build.sh

compile_test appearing
printf '%s\n' '40 0' '40 40' | xargs -L 1 -P 2 $out/appearing curtains
