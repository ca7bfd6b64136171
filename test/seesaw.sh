#!/bin/sh
# Loads 10,000 cartons on 23 boards that balance on one small post. Thousands of them are ready at
# once, and have to wait for thousands of steps. This takes about a second.
set -eu

awk 'BEGIN {
  print "name,x,y,z,length,width,height,weight,limit"
  print "post,495,495,0,10,10,10,1,20000"
  for (layer = 1; layer < 24; layer++) printf "board%d,0,0,%d,1000,1000,10,1,20000\n", layer, layer * 10
  for (i = 0; i < 100; i++) for (j = 0; j < 100; j++) {
    printf "c%d-%d,%d,%d,240,10,10,10,1,0\n", i, j, i * 10, j * 10
  }
}' > plan.csv

# The limit is on processor time, so that a busy machine doesn't fail the test.
ulimit -t 6
"$PROGRAM" --pallet 1000x1000 --tipping plan.csv > out
[ "$(head -n 1 out)" = 'PASS: 10,024 cartons' ]
[ "$(grep -c ' waits for step .* it would tip post$' out)" -gt 5000 ]
