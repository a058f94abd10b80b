# Notes

## Open questions
SPEC.md gives no notation, so README.md defines one. These are the choices that the owner may want
to make differently.

- **Is "repeat twice" two plays or three?** Two, like `x2`.
- **Is "return to the chorus" a jump, or a chorus that's played in place?** A jump, like D.S. It's
  taken once, and the song goes on from the chorus through whatever is written after it.
- **Are repeats played again after a jump?** Yes, in full and with all their endings, as most bands
  do. Classical players would leave them out.
- **What's a beat in 6/8?** An eighth note, so the bar counts six. A plain tempo counts quarter
  notes in every meter.

## Rules that must always hold
1. I play each alternate ending only on its own pass.
2. The chart has the bars in the order that the marks ask for, with none lost or added.
3. My bar and beat totals are exact, and the elapsed time never drifts, however long the song is.
4. Wherever a jump or a repeat lands me, I'm in the meter and the tempo that are written there.
5. If the directions would loop forever, I'm told which marks are responsible. A song that ends is
   never called a loop.
6. A fill's cue is what I've just heard sung, even if I got there by a jump.
7. A stretch has the same bar numbers, times and cues as it has in the whole chart.
