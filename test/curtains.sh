#!/bin/sh
# Gathers default curtains in still air.
. test/c/build.sh

compile_test curtains
$out/curtains
