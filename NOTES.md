# Notes

## Rules that must always hold
1. I play each alternate ending only on its own pass.
2. The chart has the bars in the order that the marks ask for, with none lost or added.
3. My bar and beat totals are exact, and the elapsed time never drifts, however long the song is.
4. Wherever a jump or a repeat lands me, I'm in the meter and the tempo that are written there.
5. If the directions would loop forever, I'm told which marks are responsible. A song that ends is
   never called a loop.
6. A fill's cue is what I've just heard sung, even if I got there by a jump.
7. A stretch has the same bar numbers, times and cues as it has in the whole chart.
8. A warning never changes the chart or the exit code.
9. A recall plays exactly its section's bars, each in the meter and the tempo that it has where it's
   written. All the rules above hold with recalls too. The endings that a recall heeds are those of
   its section's own repeats.
10. With `--compact`, every word and fill keeps its bar number, time and cue, and the total is the same.
11. If I get a chart, every direction that the song comes to is also reached on the pass where it acts.

## Other rules
These are the ones that neither SPEC.md nor README.md gives.

### Reading a sheet
- An unknown mark, a mark between a bar's words, and a blank between two bar lines on one line are
  refused, with their line and column. A blank is allowed, and isn't a bar, if it holds a recall, is
  just outside a repeat, or has no plain `|` on either side.
- A sheet with nothing but plain section marks is refused for having no bars.
- The invisible characters are those that Unicode says to ignore, the control characters that aren't
  spaces, and a few more, such as U+FFFC. One that's ignored has no column. A joiner or a variation
  selector is printed if it follows a visible character that isn't ASCII, or is in a keycap emoji. One
  that belongs to a single script, such as Mongolian, is printed only after that script's characters,
  and a tag only in a flag emoji.

### Repeats and endings
- A count is at least 2. It joins a `:|` at the same bar line, whatever meters, directions or `||`
  stand between them.
- After another repeat in its section, a bare `:|` needs its own `|:`. So does a section's second
  count with no `|:`, even if a count stands beside a `:|` or closes an ending.
- A count with no `:|` closes an open `|:` even in an earlier section. If that leaves a later `:|` with
  no `|:`, the latest such count before that repeat is blamed, leaving out one that closes an ending or
  is inside that repeat's own endings. If the later repeat would need a `|:` anyway, it's refused for that.
- Each pass up to the highest needs exactly one ending. If the last ending has a `:|` too, there's
  one more pass with no ending, unless a count says otherwise.
- Where an ending stops depends on whose the next ending on the page is:
  - An ending belongs to the innermost open repeat that lacks its passes, and any but the first has to
    come straight after that repeat's own `:|`. But if it could be an outer repeat's next, a `||` before
    it closes the inner repeat.
  - An ending is its repeat's last if it's for just the highest pass so far, no count so far asks for
    more, and the next ending isn't that repeat's. Unless a `:|` comes first, it stops at the next `||`,
    `|:`, section or ending. A `||` stops only the innermost such ending, and the others stop them all.
    So `|: a | [1.] b :| [2.] c | [Tag] d :|` plays a b a c d d.
  - A sheet that can't be read that way is read a second time, in which an ending isn't its repeat's
    last if the next one is for other passes, wherever it stands. So
    `|: a | [1.] b :| [2.] c |: d | [3.] e :| [1,2.] f :| [4.] g ||` is two repeats in a row, but with
    `:| [3.] h` after it, the second is inside the first.

### Jumps
- Repeats are played in full after a jump, with all their endings.
- Of several sections with one name, a return picks the last before it. Other jumps pick the next,
  or else the last.
- A jump lands on a bar, so it passes over any direction between that bar and the mark that names it.
- A jump to a repeat's first bar plays the whole repeat, unless the mark that it names is inside a
  later ending. A jump within a repeat stays on its pass if that pass plays the bar. Any other jump
  into a repeat joins the last pass that does, which for a return is the last so far. A return to an
  ending whose pass hasn't come yet is refused.
- Once the jump that a `[to coda]` or a `[fine]` waits for is taken, it acts the next time that it's
  reached, whatever other jumps come between, and then waits again. `[to coda]` doesn't wait for a
  plain return that's in or after the coda. If either has no jump to wait for, or points back, it acts
  every time.
- A loop, or an "al" that names no way out, is reported in place of a skipped direction.

### Recalls
- A recall counts as bars that stand right at its mark. So a count or a direction after it comes after
  all its bars, and a `[segno]` before it names its first bar. It doesn't end a bar that's still open.
- A repeat is a section's own if it holds no other section's bar and no recall, wherever its signs
  stand. So a recall plays the repeat in `|: [Chorus] a :|`.
- A recall's count is written like `x3`, `3x`, `x 3`, `3 times` or `twice`, so `[Verse 2 times]` is
  Verse, played twice, and `[Verse 2 x]` is refused. It's a repeat with its own `|:` and `:|`, so
  `[Chorus x2] x3` is six plays, and a bare `:|` after `[Chorus x2]` needs a `|:`. There's no count in
  `[section Big Finish x2]` if bars follow it, and no name in `[repeat twice]` or `[repeat 3]`.
- A recall that can't be played is refused even if it's never reached.

### The chart
- If there are several titles, the first is printed.
- A bar of 6/8 has six beats.
- A section is counted again, as in `Chorus:2`, when it's entered from another or by a jump. A repeat
  within it doesn't count, and nor does a recall's count. A recall's heading is spelled as the written
  section's, and it adds no `->` line.
- `--to Chorus` means the first chorus that ends at or after the stretch's start. A stretch that goes
  past the end of the song is refused. A section whose name is a number, or has a colon, needs its
  count too, as in `--only 2:1`.
- With `--compact`, a meter or a tempo that's only written again doesn't end a run, but the blank line
  where a repeat goes back to before the first section does. A run's Pass is the same only if it reads
  the same, so `1 of 2` and `ending 1 of 2` leave it blank.

### Warnings
- Bars that are never played get a warning. A bar that only a recall plays gets none, and a recall
  that's never reached gets one for its own line.
- Words that look like a mark get one warning for each place, in page order, after any other message.
  That's so whatever the stretch, even one that's refused, but a sheet that's refused gets none. A fill
  doesn't divide a bar's words, "return to the top" is a D.C., `(repeat x2)` is a count, and the section
  that a recall or a direction names can be anywhere on the sheet.
