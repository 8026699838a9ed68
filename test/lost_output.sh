#!/bin/sh
# An unequal rotation gets its warning even if the print order can't be written.
set -ex
example=$(dirname "$0")/../example
sed 's/"ballots": 400/"ballots": 402/' "$example/election.json" >unequal.json

code=0
"$PROGRAM" unequal.json "$example/font.json" --out unequal >/dev/full 2>errors.txt || code=$?
test "$code" = 2
test -f unequal/print-order.txt
grep -q "standard output" errors.txt
grep -q "warning: contest chair" errors.txt
