#!/bin/sh
# Pulls, flies and shoots cloths that are painted and sewn.
. test/c/build.sh

compile_test seams
$out/seams

compile_test quilt
$out/quilt 32
