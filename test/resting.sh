#!/bin/sh
# Hangs default skirts and a banner in still air.
. test/c/build.sh

compile_test resting
$out/resting
