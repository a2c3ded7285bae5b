#!/bin/sh
# Hangs, flies, snags and hits a banner of the default material.
. test/c/build.sh

compile_test defaults
printf '%s\n' rising alternating | xargs -n 1 -P 2 $out/defaults
