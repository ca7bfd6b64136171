#!/bin/sh
# Checks stacks of 10,000 cartons in 25 layers, each turned across the last. The cartons' sizes are
# drawn, and they go from nearly square to so slim that each rests on hundreds.
set -eu

# The limit is on each run's processor time. The slowest takes about five seconds.
ulimit -t 25
printf 'PASS: 10,000 cartons\nTotal weight: 10000 kg\nLoad on the pallet: 10000 kg\n' > expected

for columns in 16 4 2 1; do
  awk -v columns=$columns '
  function below(n) { seed = seed * 16807 % 2147483647; return seed % n }
  BEGIN {
    seed = columns
    along = 6400 / columns
    across = 16 * columns
    print "name,x,y,z,length,width,height,weight,limit"
    for (z = 0; z < 25; z++) for (i = 0; i < 400; i++) {
      x = i % columns * along
      y = int(i / columns) * across

      # A gap is narrower than the cartons that cross it, or else some full slats are left beside it.
      l = along - (columns > 1 ? below(across / 4) : i % 20 ? below(1000) : 0)
      w = across - below(across / 4)
      if (z % 2) printf "c%d-%d,%d,%d,%d,%d,%d,20,1,9999\n", z, i, y, x, z * 20, w, l
      else printf "c%d-%d,%d,%d,%d,%d,%d,20,1,9999\n", z, i, x, y, z * 20, l, w
    }
  }' > plan.csv

  echo "$columns cartons end to end"
  "$PROGRAM" --pallet 6400x6400 plan.csv > out
  head -n 3 out | diff expected -
done
