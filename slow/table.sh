#!/bin/sh
# Tries each row of README.md's table of settings in random winds, and then flies the default banner
# for longer. Run it from the package's folder.
. test/c/build.sh

compile_test winds

awk -F '|' '$3 ~ /[0-9] by [0-9]/ { sub(" by", "", $3); print $3 $4 $5 $6 }' README.md >$out/rows
test -s $out/rows
while read -r row; do
  echo "Columns, rows, spacing, stiffness and substeps: $row"
  printf '%s\n' 0 10 20 30 | xargs -n 1 -P 4 $out/winds $row 300 10
done <$out/rows

echo "The default banner, for 1,200 ticks:"
printf '%s\n' 1000 1050 1100 1150 | xargs -n 1 -P 4 $out/winds 1200 50

for sewing in '0.15 6' '0.2 12'; do
  echo "The default banner, with this seam and wind: $sewing"
  printf '%s\n' 2000 2050 2100 2150 | xargs -n 1 -P 4 $out/winds --sewn $sewing 300 50
done
