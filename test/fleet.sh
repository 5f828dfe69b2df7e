#!/bin/sh
# Runs the built program, $PROGRAM, on a fleet of 1,000 cars with as many changes as a policy can
# have. Whatever the rates and the order of arrival, that takes seconds and costs the same.
set -eu

# Takes a sedan's factor and an SUV's.
rates() {
  awk -v sedan="$1" -v suv="$2" 'BEGIN {
    print "field,value,charge,factor"
    for (car = 1; car <= 1000; car++)
      printf "CAR%d,SEDAN,365,%s\nCAR%d,SUV,730,%s\n", car, sedan, car, suv
  }'
}

# Takes how far each change's place in effective order is from the last one's, modulo 998.
changes() {
  awk -v stride="$1" 'BEGIN {
    print "HDR FLEET        001 NEW    2026-01-01 2027-01-01"
    for (car = 1; car <= 1000; car++) printf "FLD CAR%-9d SEDAN\n", car
    for (turn = 0; turn < 998; turn++) {
      n = 2 + turn * stride % 998
      day = int(n / 3)
      printf "HDR FLEET        %03d CHANGE 2026-%02d-%02d\n", n, day / 28 + 1, day % 28 + 1
      printf "FLD CAR%-9d SUV\n", n
    }
  }'
}

changes 1 > in_order
changes 381 > scattered
changes 997 > backward

# Takes the two factors, and the annual premium that the fleet ends up with.
bill() {
  rates "$1" "$2" > rates.csv
  for order in in_order scattered backward; do
    timeout 30 "$PROGRAM" "$order" --rates rates.csv > ledger
    grep -q "^PER FLEET  *2026-12-26 2027-01-01  *$3 " ledger
    grep -E '^(PER|NET)' ledger > "$order.out"
    cmp in_order.out "$order.out"
  done

  timeout 30 "$PROGRAM" in_order --rates rates.csv --ledger ledger > out
  [ "$(grep -c '^DUP' out)" = 999 ]
}

bill 1 1 729270.00
bill 0.9999 1.0001 805641.64

# The fleet is renewed 998 times, and each year one more car's rate rises by a dollar.
rates 1 1 | awk 'NR == 1 { print $0 ",from"; next } { print $0 "," } END {
  for (n = 2; n <= 999; n++) printf "CAR%d,SEDAN,366,1,%d-01-01\n", n, 2025 + n
}' > rising.csv
head -n 1001 in_order > renewals
awk 'BEGIN {
  for (turn = 0; turn < 998; turn++) {
    n = 2 + turn * 381 % 998
    printf "HDR FLEET        %03d RENEW  %d-01-01 %d-01-01\n", n, 2025 + n, 2026 + n
  }
}' >> renewals
timeout 30 "$PROGRAM" renewals --rates rising.csv > ledger
[ "$(grep -c '^TRM' ledger)" = 999 ]
grep -q '^TRM FLEET  *999 3024-01-01 3025-01-01 .* 365998.00$' ledger
grep -q "^NET .* $((999 * 365000 + 998 * 999 / 2)).00$" ledger

timeout 30 "$PROGRAM" renewals --rates rising.csv --ledger ledger > out
[ "$(grep -c '^DUP' out)" = 999 ]

# With two numbers left, a CANCEL withdraws 996 renewals, and then its VOID restores them.
grep -v '^HDR FLEET  *99[89] ' renewals | timeout 30 "$PROGRAM" --rates rising.csv > ledger
echo 'HDR FLEET        998 CANCEL 2026-12-01' > cancel
timeout 30 "$PROGRAM" cancel --rates rising.csv --ledger ledger > out
[ "$(grep -c '^REV' out)" = 996 ]
[ "$(grep -c '^TRM .* 0.00$' out)" = 996 ]
grep -q '^NET .* 334000.00$' out

cat out >> ledger
echo 'HDR FLEET        999 VOID   998' > void
timeout 30 "$PROGRAM" void --rates rising.csv --ledger ledger > out
[ "$(grep -c '^REI' out)" = 996 ]
grep -q "^NET .* $((997 * 365000 + 996 * 997 / 2)).00$" out
