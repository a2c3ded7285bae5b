#!/bin/sh
# Hangs default banners in winds that are chosen at random.
. test/c/build.sh

compile_test winds

printf '%s\n' 0 30 | xargs -n 1 -P 2 $out/winds 150 30

# These two gales, one down a pole and one up it, tore the banner when it had 40 substeps.
printf '%s\n' 407 568 | xargs -n 1 -P 2 $out/winds 150 1

# These are the seams that README.md advises.
printf '%s\n' '0.15 6 150 10 0' '0.2 12 150 10 10' | xargs -L 1 -P 2 $out/winds --sewn

# These three gales are hard on that seam. They opened one of 0.15 when the passes went just one way.
printf '%s\n' 2166 2376 2428 | xargs -n 1 -P 2 $out/winds --sewn 0.2 12 150 1
