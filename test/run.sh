#!/bin/sh
# Runs the built program, $PROGRAM, on the files in example/.
set -eu

cp "$(dirname "$0")"/../example/* .

cat may.txt june.txt | grep -v '^TRL' | "$PROGRAM" --rates rates.csv > out
grep -qx 'NET PA-1001  *0.00  *1253.00  *1253.00' out

# These are README.md's runs. The guards alter nothing when they're right.
"$PROGRAM" may.txt --rates rates.csv > ledger
"$PROGRAM" june.txt --rates rates.csv --ledger ledger > out
"$PROGRAM" may.txt --rates rates.csv --run 1 --trailers | cmp - ledger
"$PROGRAM" june.txt --rates rates.csv --ledger ledger --run 2 --after 1093806664 --trailers | cmp - out
grep -qx 'NET PA-1001  *855.00  *398.00  *1253.00' out

cat out >> ledger
"$PROGRAM" december.txt --rates rates.csv --ledger ledger --run 3 --trailers > out
cat out >> ledger
"$PROGRAM" january.txt --rates rates.csv --ledger ledger --run 4 --trailers > out
grep -qx 'TRM PA-1001  *001 2026-01-01 2027-01-01  *1253.00  *-91.50  *1161.50' out
grep -qx 'TRM PA-1001  *004 2027-01-01 2028-01-01  *1642.50  *-547.50  *1095.00' out
grep -qx 'NET PA-1001  *2895.50  *-639.00  *2256.50' out

# Output that's lost mustn't look like a finished run.
code=0
"$PROGRAM" may.txt --rates rates.csv > /dev/full 2> err || code=$?
[ "$code" = 101 ]
grep -q 'the output is incomplete' err
