#!/bin/sh
# Pipes a sheet through the built program, $PROGRAM, and back. It runs in an empty folder.
set -eu

printf 'formation,dancer,x,y\n1,7,0,0\n1,12,1.5,-2\n' > sheet.csv
"$PROGRAM" encode sheet.csv | "$PROGRAM" decode > out
diff sheet.csv out

code=0
"$PROGRAM" encode sheet.csv | cut -c 2- | "$PROGRAM" decode > out 2> err || code=$?
test "$code" = 1
test ! -s out
grep -q 'mistyped or incomplete' err
