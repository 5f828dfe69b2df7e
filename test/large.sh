#!/bin/sh
# Runs the built program, $PROGRAM, on a large book and on the longest history that a policy can have.
set -eu

cp "$(dirname "$0")"/../example/rates.csv .

# Each of these policies is the one in example/, and their changes are interleaved.
awk 'BEGIN {
  for (p = 0; p < 100000; p++)
    printf "HDR %-12d 001 NEW    2026-01-01 2027-01-01\nFLD CAR1         SEDAN\nFLD AREA         RURAL\n", p
  for (p = 0; p < 100000; p++) printf "HDR %-12d 002 CHANGE 2026-05-01\nFLD CAR2         SUV\n", p
  print "TRL 0000500000"
}' > may
awk 'BEGIN {
  for (p = 0; p < 100000; p++) printf "HDR %-12d 003 CHANGE 2026-03-01\nFLD AREA         CITY\n", p
}' > june
"$PROGRAM" may --rates rates.csv --run 1 --trailers > ledger
"$PROGRAM" june --rates rates.csv --ledger ledger > out
[ "$(grep -c '^NET .* 855.00  *398.00  *1253.00$' out)" = 100000 ]

# They're all renewed, and then the same move is reported.
awk 'BEGIN {
  for (p = 0; p < 100000; p++) printf "HDR %-12d 004 RENEW  2027-01-01 2028-01-01\n", p
}' | cat - june | "$PROGRAM" --rates rates.csv --ledger ledger > out
[ "$(grep -c '^TRM .* 004 .* 0.00  *1642.50  *1642.50$' out)" = 100000 ]
[ "$(grep -c '^NET .* 855.00  *2040.50  *2895.50$' out)" = 100000 ]

# Then they all cancel in December, which withdraws the renewal.
cat out >> ledger
awk 'BEGIN { for (p = 0; p < 100000; p++) printf "HDR %-12d 005 CANCEL 2026-12-01\n", p }' > cancels
"$PROGRAM" cancels --rates rates.csv --ledger ledger > out
[ "$(grep -c '^TRM .* 004 .* 1642.50  *-1642.50  *0.00$' out)" = 100000 ]
[ "$(grep -c '^NET .* 2895.50  *-1782.00  *1113.50$' out)" = 100000 ]

# Each change is dated a year before the last, so it reverses and reissues all that came before it.
awk 'BEGIN {
  print "HDR LONG         001 NEW    2000-01-01 3000-01-01\nFLD CAR1         SEDAN"
  for (n = 2; n <= 999; n++)
    printf "HDR LONG         %03d CHANGE %d-01-01\nFLD AREA         %s\n", n, 3000 - n, n % 2 ? "CITY" : "RURAL"
}' > backward
"$PROGRAM" backward --rates rates.csv > ledger
[ "$(grep -c '^REV' ledger)" = $((998 * 997 / 2)) ]
[ "$(grep -c '^PER' ledger)" = 999 ]

# The postings, the periods and the NET record all give the same premium.
awk '{ cents = $NF; sub(/\./, "", cents) }
  /^(ISS|REV|REI)/ { posted += cents }
  /^PER/ { earned += cents }
  /^NET/ { premium = cents + 0 }
  END { exit !(premium > 0 && posted == premium && earned == premium) }' ledger

"$PROGRAM" backward --rates rates.csv --ledger ledger > out
[ "$(grep -c '^DUP' out)" = 999 ]

# A policy that has used all 999 numbers is canceled, and its ledger still opens.
awk 'BEGIN {
  print "HDR FULL         001 NEW    2026-01-01 2027-01-01\nFLD CAR1         SEDAN"
  for (n = 2; n <= 999; n++) printf "HDR FULL         %03d CHANGE 2026-02-01\nFLD AREA         RURAL\n", n
}' | "$PROGRAM" --rates rates.csv > ledger
echo 'HDR FULL         000 CANCEL 2026-12-01' > cancel
"$PROGRAM" cancel --rates rates.csv --ledger ledger > out
grep -q '^NET .* 365.00  *-31.00  *334.00$' out
cat out >> ledger
"$PROGRAM" cancel --rates rates.csv --ledger ledger > out
grep -q '^DUP FULL  *000$' out

# A sedan has a new rate on each of 336,000 dates, newest first. It's as many dollars as the year.
awk 'BEGIN {
  print "field,value,charge,factor,from\nAREA,*,,,\nCAR2,*,,,"
  for (y = 2999; y >= 2000; y--) for (m = 12; m >= 1; m--) for (d = 28; d >= 1; d--)
    printf "CAR1,SEDAN,%d,,%d-%02d-%02d\n", y, y, m, d
  print "TRL 0000336003"
}' > dated.csv
timeout 30 "$PROGRAM" may --rates dated.csv --trailers > out
[ "$(grep -c '^NET .* 2026.00$' out)" = 100000 ]

# `*` prices each sedan beside 300,000 other rows, until one more spells it differently.
awk 'BEGIN {
  print "field,value,charge,factor\nAREA,*,,\nCAR2,*,,\nCAR1,*,1000,"
  for (n = 0; n < 300000; n++) printf "CAR1,Model %d,365,\n", n
}' > models.csv
timeout 30 "$PROGRAM" may --rates models.csv > out
[ "$(grep -c '^NET .* 1000.00$' out)" = 100000 ]

echo 'CAR1,Sedan,365,' >> models.csv
code=0
timeout 30 "$PROGRAM" may --rates models.csv > out 2> err || code=$?
[ "$code" = 1 ]
[ "$(grep -c '^HLD .* 001 SPELLING ' out)" = 100000 ]
