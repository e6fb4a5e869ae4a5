#!/bin/sh
# Tries the built program, $PROGRAM, on the samples. It runs in an empty folder.
set -eu
sample=$(dirname "$0")/../sample

"$PROGRAM" "$sample/1851.csv" "$sample/1861.csv" --out results
diff -r "$sample/results" results

"$PROGRAM" "$sample/1851.csv" "$sample/1861.csv" --out results --decisions "$sample/decisions.csv" > printed
grep -q 'and 1 confirmed' printed
grep -q 'cases for review: 0' printed

code=0
"$PROGRAM" "$sample/1851.csv" "$sample/1861.csv" --out results 2> errors || code=$?
[ "$code" = 2 ]
grep -q 'links.csv confirms earlier page 4 line 9 as later page 8 line 9' errors

rm results/links.csv
"$PROGRAM" "$sample/1851.csv" "$sample/1861.csv" --out results
diff -r "$sample/results" results

"$PROGRAM" "$sample/1851.csv" "$sample/1861.csv" --out results --marriages "$sample/marriages.csv" > printed
grep -q '^marriages: 2 read, 1 counted in links$' printed
grep -q 'Keziah Thackray.*,20,0,26,proposed,6,12,1$' results/links.csv

code=0
"$PROGRAM" missing.csv "$sample/1861.csv" --out results 2> errors || code=$?
[ "$code" = 2 ]
grep -q 'no such file or folder' errors
