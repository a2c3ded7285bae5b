#!/bin/sh
# Repaints banners that are pulled and flown.
. test/c/build.sh

compile_test repaints
$out/repaints
