#!/bin/sh
# Runs the built program, $PROGRAM, on a fleet of 1,000 cars with as many changes as a policy can have.
set -eu

awk 'BEGIN {
  print "field,value,charge,factor"
  for (car = 1; car <= 1000; car++) printf "CAR%d,SEDAN,365,1\nCAR%d,SUV,730,1\n", car, car
}' > rates.csv
awk 'BEGIN {
  print "HDR FLEET        001 NEW    2026-01-01 2027-01-01"
  for (car = 1; car <= 1000; car++) printf "FLD CAR%-9d SEDAN\n", car
  for (n = 2; n <= 999; n++) {
    day = int(n / 3)
    printf "HDR FLEET        %03d CHANGE 2026-%02d-%02d\n", n, day / 28 + 1, day % 28 + 1
    printf "FLD CAR%-9d SUV\n", n
  }
}' > changes

timeout 20 "$PROGRAM" changes --rates rates.csv > out
grep -q '^PER FLEET  *2026-12-26 2027-01-01  *729270.00 ' out
