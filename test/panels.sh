#!/bin/sh
# Times small panels as they come to rest.
. test/c/build.sh

compile_test panels
$out/panels
