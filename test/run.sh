#!/bin/sh
# Tests the output and exit codes of the built program, $PROGRAM. It runs in an empty folder.
set -eu

# Runs the program, saves what it prints in the files out and err, and checks its exit code.
expect_exit() {
  expected_code=$1
  shift
  code=0
  "$PROGRAM" "$@" > out 2> err || code=$?
  if [ "$code" != "$expected_code" ]; then
    echo "$*: expected exit code $expected_code, but got $code: $(cat err)"
    exit 1
  fi
}

expect_text() {
  grep -qF -- "$2" "$1" || { echo "expected '$2' in $1, but got: $(cat "$1")"; exit 1; }
}

cat > plan.csv <<END
name,x,y,z,length,width,height,weight,limit
top,0,0,300,600,400,200,10,20
base,0,0,0,600,400,300,24,120
END

expect_exit 0 --pallet 1200x800 plan.csv
expect_text out 'Load on the pallet: 34 kg'

expect_exit 1 --pallet 300x800 - < plan.csv
expect_text out 'base has its center on or past the edge of its support (the pallet)'

expect_exit 2 --pallet 1200x800 missing.csv
expect_text err 'no such file or folder'

# Whatever is being printed, the command says so and exits with 2 if it was lost.
if [ -w /dev/full ]; then
  for arguments in '--pallet 1200x800 plan.csv' '--pallet 300x800 --contacts plan.csv' --help -h; do
    code=0
    "$PROGRAM" $arguments > /dev/full 2> err || code=$?
    [ "$code" = 2 ] || { echo "$arguments on a full disk: expected exit code 2, but got $code"; exit 1; }
    expect_text err 'stackcheck: "standard output": the disk is full'
  done
fi

expect_exit 0 --help
expect_text out usage
expect_text out --from-back
