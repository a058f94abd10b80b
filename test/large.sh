#!/bin/sh
# Runs the built program, $PROGRAM, on songs far longer than anyone would play.
set -eu

expect_total() {
  expected=$1
  shift
  "$PROGRAM" - "$@" < sheet > chart
  total=$(tail -n 1 chart)
  [ "$total" = "Total: $expected" ] || { echo "expected $expected, but got $total"; exit 1; }
}

# 97 bars of 7/8 at 97 last exactly three and a half minutes, though no single one is a round time.
echo '[7/8] [tempo 97] |: on and on [fill] :|x970000' > sheet
expect_total '970000 bars, 6790000 beats, 35000:00.0'

# As many bars with no words are one row, and the fill after them keeps its number, time and cue.
echo '[7/8] [tempo 97] go |: - :|x969999 [fill] |' > sheet
expect_total '970001 bars, 6790007 beats, 35000:02.2' --compact
[ "$(wc -l < chart)" -eq 7 ]
grep -q '^2-970000 .* (969999 bars)$' chart
grep -q '^  970001  35000:00.0 ' chart
grep -qF '* fill after "go", sung 970000 bars earlier' chart

# Each section has four bars with its endings, and is played twice.
awk 'BEGIN {
  for (i = 0; i < 10000; i++) print "[Verse] |: a | [1.] b :| [2.] c [return to verse] ||"
}' > sheet
expect_total '80000 bars, 320000 beats, 2666:40.0'

# A stretch at the very end still has the whole song's numbers and times.
expect_total '4 bars, 16 beats, 0:08.0' --only verse:20000
grep -q '^79997  2666:32.0 ' chart

# A chart that can't be written mustn't pass for a whole one.
if [ -w /dev/full ]; then
  code=0
  "$PROGRAM" sheet > /dev/full 2> errors || code=$?
  [ "$code" = 3 ]
  grep -qF 'the chart is incomplete' errors
fi

echo '[go to top]' >> sheet
code=0
"$PROGRAM" sheet > chart 2> errors || code=$?
[ "$code" = 1 ]
[ ! -s chart ]
grep -qF '[go to top] (line 10001, column 1) leads to the top' errors

# A skipped direction is found without playing its repeat, among many that are never reached.
awk 'BEGIN {
  for (i = 0; i < 5000; i++) print "[Verse] a [go to verse] |: b [D.C.] :|"
  print "[Verse] |: a [go to tag] | b [fine] :|x1000000000000 [Tag] c"
}' > sheet
code=0
"$PROGRAM" sheet > chart 2> errors || code=$?
[ "$code" = 1 ]
[ ! -s chart ]
grep -qF '[fine] (line 5001, column 30) can' errors

# Recalls don't copy their section, so a stretch needn't wait for their 400 million bars.
awk 'BEGIN {
  print "[Chorus]"
  for (i = 0; i < 10000; i++) print "|: a :|"
  for (i = 0; i < 20000; i++) print "[3/4] [Chorus]"
  print "[Chorus x1000000000000]"
}' > sheet
expect_total '20000 bars, 80000 beats, 666:40.0' --only chorus:3

# Every recall has a section of its own.
awk 'BEGIN {
  for (i = 0; i < 20000; i++) print "[Verse] |: a | [1.] b :| [2.] c | [Verse x2]"
}' > sheet
expect_total '240000 bars, 960000 beats, 8000:00.0'

# Each lookalike gets its warning, even on one long line or deep in brackets.
awk 'BEGIN {
  for (i = 0; i < 50000; i++) printf "oh (fill) | "
  for (i = 0; i < 100000; i++) printf "(to "
  printf "(D.C.)"
  for (i = 0; i < 100000; i++) printf ")"
}' > sheet
expect_total '50001 bars, 200004 beats, 1666:42.0' 2> errors
[ "$(grep -c 'is read as words' errors)" = 50001 ]

# A warning that can't be written changes neither the chart nor the exit code.
if [ -w /dev/full ]; then
  expect_total '50001 bars, 200004 beats, 1666:42.0' 2> /dev/full
fi
