#!/bin/sh
# Hangs default skirts in still air.
. test/c/build.sh

compile_test resting
$out/resting
