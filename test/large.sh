#!/bin/sh
# Runs the built program, $PROGRAM, on songs far longer than anyone would play.
set -eu

expect_total() {
  "$PROGRAM" - < sheet > chart
  total=$(tail -n 1 chart)
  [ "$total" = "Total: $1" ] || { echo "expected $1, but got $total"; exit 1; }
}

# 97 bars of 7/8 at 97 last exactly three and a half minutes, though no single one is a round time.
echo '[7/8] [tempo 97] |: on and on [fill] :|x970000' > sheet
expect_total '970000 bars, 6790000 beats, 35000:00.0'

# Each section has four bars with its endings, and is played twice.
awk 'BEGIN {
  for (i = 0; i < 10000; i++) print "[Verse] |: a | [1.] b :| [2.] c [return to verse] ||"
}' > sheet
expect_total '80000 bars, 320000 beats, 2666:40.0'

echo '[go to top]' >> sheet
code=0
"$PROGRAM" sheet > chart 2> errors || code=$?
[ "$code" = 1 ]
[ ! -s chart ]
grep -qF '[go to top] (line 10001, column 1) leads to the top' errors
