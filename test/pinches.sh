#!/bin/sh
# Pinches default banners between two spheres.
. test/c/build.sh

compile_test pinches
$out/pinches
