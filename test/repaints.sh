#!/bin/sh
# Repaints banners that are pulled, flown and scorched.
. test/c/build.sh

compile_test repaints
$out/repaints
