#!/bin/sh
# Runs the built program, $PROGRAM, on the files in example/.
set -eu

cp "$(dirname "$0")"/../example/* .

cat may.txt june.txt | grep -v '^TRL' | "$PROGRAM" --rates rates.csv > out
grep -qx 'NET PA-1001  *0.00  *1253.00  *1253.00' out

"$PROGRAM" may.txt --rates rates.csv --run 1 --trailers > ledger
"$PROGRAM" june.txt --rates rates.csv --ledger ledger --run 2 --trailers > out
grep -qx 'NET PA-1001  *855.00  *398.00  *1253.00' out

# Output that's lost mustn't look like a finished run.
code=0
"$PROGRAM" may.txt --rates rates.csv > /dev/full 2> err || code=$?
[ "$code" = 101 ]
grep -q 'the output is incomplete' err
