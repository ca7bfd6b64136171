#!/bin/sh
# Checks 10,000 cartons in 25 layers. Each layer is cut differently, so the loads are fractions with
# very large denominators.
set -eu

awk 'function edge(i, step, layer) {
  return i * step + (i % 20 == 0 ? 0 : (i * i * 7 + i * layer * 5 + layer * 3) % 29)
}
BEGIN {
  print "name,x,y,z,length,width,height,weight,limit"
  for (layer = 24; layer >= 0; layer--) for (i = 0; i < 20; i++) for (j = 0; j < 20; j++) {
    x = edge(i, 60, layer)
    y = edge(j, 40, layer)
    printf "c%d-%d-%d,%d,%d,%d,%d,%d,50,0.125,1000\n", layer, i, j, x, y, layer * 50,
      edge(i + 1, 60, layer) - x, edge(j + 1, 40, layer) - y
  }
}' > plan.csv

"$PROGRAM" --pallet 1200x800 plan.csv > out
printf 'PASS: 10,000 cartons\nTotal weight: 1250 kg\nLoad on the pallet: 1250 kg\n' > expected
head -n 3 out | diff expected -

# Nothing tips, so --tipping only adds its section.
printf '\nTipping: none\n' >> out
"$PROGRAM" --pallet 1200x800 --tipping plan.csv > tipping
cmp out tipping
