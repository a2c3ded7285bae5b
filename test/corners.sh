#!/bin/sh
# Flies default banners from corners that move a little.
. test/c/build.sh

compile_test corners
printf '%s\n' '18 0' '18 18' | xargs -L 1 -P 2 $out/corners
$out/corners
