# Notes

## Open questions
- **Should a later repeat's `[3.]` be able to keep an earlier last ending open, if the sheet has a `:|`
  for it?** I took it that it shouldn't. So `|: a | [1.] b :| [2.] c | [Tag] d :|` plays a b a c d d,
  whatever repeat follows. The other reading is a b a c d a, which a count on the first ending gives.

## Rules that must always hold
1. I play each alternate ending only on its own pass.
2. The chart has the bars in the order that the marks ask for, with none lost or added.
3. My bar and beat totals are exact, and the elapsed time never drifts, however long the song is.
4. Wherever a jump or a repeat lands me, I'm in the meter and the tempo that are written there.
5. If the directions would loop forever, I'm told which marks are responsible. A song that ends is
   never called a loop.
6. A fill's cue is what I've just heard sung, even if I got there by a jump.
7. A stretch has the same bar numbers, times and cues as it has in the whole chart.
8. A warning never changes the chart or the exit code.
9. A recall plays exactly its section's bars, each in the meter and the tempo that it has where it's
   written. All the rules above hold with recalls too. The endings that a recall heeds are those of
   its section's own repeats.
10. With `--compact`, every word and fill keeps its bar number, time and cue, and the total is the same.
11. If I get a chart, every direction that the song comes to is also reached on the pass where it acts.

## Other rules
- "Repeat twice" is two plays, like `x2`.
- "Return to" is a jump that's taken once, like D.S. The song goes on from where it lands.
- Repeats are played in full after a jump, with all their endings.
- A bar of 6/8 has six beats. A plain tempo counts quarter notes in every meter.
- A loop, or an "al" that names no way out, is reported in place of a direction that's skipped on its
  last pass.
- A line that starts with `#` is a comment, even if it's a lyric.
- A repeat with endings that starts partway through a middle ending is a second repeat, unless a
  count on the first ending nests it.
- A meter or a tempo holds down the page, so a coda or a second ending that has none of its own takes
  the one written above it, and not the one that was just played. So does a section.
- A jump lands on a bar, so it passes over any direction between that bar and the mark that names it.
- A jump to a repeat's first bar plays the whole repeat, unless the mark that it names is inside a
  later ending. A jump within a repeat stays on its pass if that pass plays the bar. Any other jump
  into a repeat joins the last pass that does, which for a return is the last so far. A return to an
  ending whose pass hasn't come yet is refused.
- Once the jump that a `[to coda]` or a `[fine]` waits for is taken, it acts the next time that it's
  reached, whatever other jumps come between. Then it waits again.
- `[to coda]` doesn't wait for a plain return that's in or after the coda. If it has no jump to wait
  for, or it points back, it's taken every time. A `[fine]` with no jump to wait for stops the song.
- Of several sections with one name, a return picks the last before it. Other jumps pick the next,
  or else the last.
- Each pass up to the highest needs exactly one ending. If the last ending has a `:|` too, there's
  one more pass with no ending, unless a count says otherwise.
- An ending is taken for its repeat's last if it's for just the highest pass so far, no count so far
  asks for more, and the next ending on the page can't be that repeat's. Unless a `:|` comes first,
  it stops at the next `||`, `|:`, section or ending. A `||` stops only the innermost such ending,
  and the others stop them all.
- The next ending on the page can be a repeat's if it's for other passes, and comes straight after that
  repeat's own `:|`. If the sheet can't be read that way, it's read again with just the first condition.
  So `|: a | [1.] b :| [2.] c |: d | [3.] e :| [1,2.] f :| [4.] g ||` is two repeats in a row, but with
  `:| [3.] h` after it, the second is inside the first.
- An ending belongs to the innermost open repeat that lacks its passes. But if it could be an outer
  repeat's next, a `||` before it closes the inner repeat.
- A count joins a `:|` at the same bar line, whatever meters, directions or `||` stand between them.
- A bare `:|` after another repeat in its section needs its own `|:`. A count is at least 2.
- A section can't have two repeats that each have a count and no `|:`, even if a count stands beside
  a `:|` or closes an ending.
- A count with no `:|` closes an open `|:`, even one in an earlier section. If a later repeat then has
  a `:|` but no `|:`, the sheet is refused at the latest such count before that repeat. That leaves
  out a count that closes an ending, and one inside that repeat's own endings. If the later repeat
  would need a `|:` anyway, it's refused for that.
- A recall counts as bars that stand right at its mark. So a count or a direction after it comes after
  all its bars, and a `[segno]` before it names its first bar. It doesn't end a bar that's still open.
- A repeat is a section's own if it holds no other section's bar and no recall, wherever its signs
  stand. So a recall plays the repeat in `|: [Chorus] a :|`.
- A recall's count is a repeat with its own `|:` and `:|`. So `[Chorus x2] x3` is six plays, and a bare
  `:|` after `[Chorus x2]` needs a `|:`.
- A recall's count is written like `x3`, `3x`, `x 3`, `3 times` or `twice`, with `×` the same as `x`.
  `[Verse 2 times]` is Verse, played twice, and `[Verse 2 x]` is refused.
- A recall's last words are part of the name, and not a count, if a section above has that whole name.
  `[repeat twice]` and `[repeat 3]` are counts whatever the sections are called.
- `[section Big Finish x2]` with bars after it is a section of that whole name, however the count is
  written.
- A recall that can't be played is refused even if it's never reached. A sheet with nothing but plain
  section marks is refused for having no bars.
- A recall's heading is spelled as the written section's. It adds no `->` line, and is one visit
  whatever its count.
- These are refused, with their line and column: an unknown mark, a mark between a bar's words, and a
  blank between two bar lines on one line. A blank is allowed if it holds a recall, just outside a
  repeat, or where neither bar line is a plain `|`, and it isn't a bar.
- The invisible characters are those that Unicode says to ignore, the control characters that aren't
  spaces, and a few more, such as U+FFFC. One that's ignored has no column.
- A joiner or a variation selector is taken to shape its word, and is printed, if it follows any visible
  character that isn't ASCII, or is in a keycap emoji. One that belongs to a single script, such as
  Mongolian, is printed only after that script's characters, and a tag only in a flag emoji.
- Bars that are never played get a warning on standard error. The chart is still printed. A bar that
  only a recall plays gets none, and a recall that's never reached gets one for its own line.
- Words that look like a mark get one warning for each place, in page order, after any other message.
  That's so whatever the stretch, even one that's refused. A sheet that's refused gets none.
- For that warning, "return to the top" is a D.C., and a fill doesn't divide a bar's words.
  `(repeat x2)` gets one too. So do `(Chorus x2)`, `(Chorus twice)` and `(repeat chorus)`, if that
  section is anywhere on the sheet.
- A cue is the last five words sung, and doesn't join words across a bar that has none. Dashes,
  slashes, dots and `%` aren't words.
- A bar's time is when it starts, to the nearest tenth of a second.
- A section is counted again, as in `Chorus:2`, when it's entered from another or by a jump. A repeat
  within it doesn't count.
- `--to Chorus` means the first chorus that ends at or after the stretch's start. A stretch that goes
  past the end of the song is refused. A section whose name is a number, or has a colon, needs its
  count too, as in `--only 2:1`.
- With `--compact`, a change of meter or tempo ends a run, but one that's only written again doesn't.
  The blank line where a repeat goes back to before the first section ends one, like a heading.
- A run's Pass is the same only if it reads the same, so `1 of 2` and `ending 1 of 2` leave it blank.
- If there are several titles, the first is printed.
