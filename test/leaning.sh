#!/bin/sh
# Loads 10,000 cartons from the back, in 400 towers that lean back by 1 mm at each of 25 layers. So
# nearly every carton that's left is preferred to the one that's ready. This takes about a second.
set -eu

awk 'BEGIN {
  print "name,x,y,z,length,width,height,weight,limit"
  for (tower = 0; tower < 400; tower++) for (layer = 0; layer < 25; layer++) {
    printf "c%d-%d,%d,%d,%d,3,700,50,1,100\n", tower, layer, tower * 3, 24 - layer, layer * 50
  }
}' > plan.csv

# The limit is on processor time, so that a busy machine doesn't fail the test.
ulimit -t 6
"$PROGRAM" --pallet 1200x800 --from-back plan.csv > out

# Each tower is finished before the next is begun, which is the order of the plan's rows.
sed 1d plan.csv | cut -d , -f 1 > expected
awk '$1 ~ /^[0-9]+$/ { print $2 }' out | cmp expected -

# Nothing tips, so --tipping only adds its section.
printf '\nTipping: none\n' >> out
"$PROGRAM" --pallet 1200x800 --from-back --tipping plan.csv > tipping
cmp out tipping
