#!/bin/sh
# Lets spheres appear in default cloth.
. test/c/build.sh

compile_test appearing
$out/appearing
