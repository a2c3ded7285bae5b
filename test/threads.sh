#!/bin/sh
# Tears two banners on two threads at once.
. test/c/build.sh

compile_test threads
$out/threads
