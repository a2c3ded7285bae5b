#!/bin/sh
# Shreds curtains with spheres, and holds every step to the rules.
. test/c/build.sh

compile_test shredding
$out/shredding 33
$out/shredding 129
