#!/bin/sh
# Checks 10,000 crossed slats of unequal length, in 25 layers. They have over three million contacts,
# and their exact loads have thousands of digits. This takes about five seconds.
set -eu

awk 'BEGIN {
  print "name,x,y,z,length,width,height,weight,limit"
  for (z = 0; z < 25; z++) for (i = 0; i < 400; i++) {
    w = 10 + i % 7
    n = 6400 - (i % 20 ? (i * 37 + z * 11) % 1000 : 0)
    if (z % 2) printf "c%d-%d,0,%d,%d,%d,%d,20,1,9999\n", z, i, i * 16, z * 20, n, w
    else printf "c%d-%d,%d,0,%d,%d,%d,20,1,9999\n", z, i, i * 16, z * 20, w, n
  }
}' > plan.csv

# The limit is on processor time, so that a busy machine doesn't fail the test.
ulimit -t 20
"$PROGRAM" --pallet 6400x6400 plan.csv > out
printf 'PASS: 10,000 cartons\nTotal weight: 10000 kg\nLoad on the pallet: 10000 kg\n' > expected
head -n 3 out | diff expected -

# The report is 28 MB, so only its checksum is kept.
[ "$(cksum < out)" = '1853428510 28016016' ]
