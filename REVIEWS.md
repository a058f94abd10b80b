# Reviews
Since these reviews, bugs 1, 5 and 6 have been fixed, bug 1 by refusing the sheet. So have a count that
ends a phrase in round brackets, and a colon after a section's mark. The other cases are as described.

## 2027-01-08, at a8c45e8
I ran the built program on about 170 hand-written sheets, where repeats, endings, jumps, recalls and
counts meet, or where lyrics look like marks. I also tried odd characters and line ends, the edges of
a stretch, a link, a folder, two songs in one file, and a chart piped back in.

Of 30,000 random sheets, 4,654 were accepted, and their times, stretches, compact charts and warnings
of unplayed bars all matched my own working. None crashed, and nor did 15,000 of random characters.
Of 20,000 nested repeats, all came out right with a count on each first ending, and 296 didn't without
one (see "A repeat in a middle ending" below). 3,000 codas took 0.3 s, and a million bars under 2 s.

### Bugs, worst first
1. **A direction in a repeat is silently ignored if a jump leaves the last pass before it.**

       |: [Verse] v | [go to Outro] [Chorus] c | [go to Tag] [Bridge] b | [Tag] t :| [Outro] o

   - Right: v c t v o, with a warning that the bridge is never played. README.md says that a direction
     "waits for the last pass that reaches it". Pass 2 leaves at `[go to Outro]`, so the last pass that
     reaches `[go to Tag]` is pass 1.
   - Seen: v c b t v o, exit 0 and no warning. `[go to Tag]` is passed and never taken.
   - A return is lost in the same way. `|: [Verse] v | [go to Outro] [Chorus] c [return to Chorus] :| [Outro] o`
     should play v c c v o, and plays v c v o.
2. **Some dots and slashes count as words.** Run `a | · · | · · | [fill]` with `--compact`.
   - Right: a row `2-3` of `(2 bars)`, and the cue `"a", sung 3 bars earlier`. README.md says that
     "dashes, slashes, dots and `%` aren't words", and `…` is already taken for dots.
   - Seen: bars 2 and 3 have a row each, and the cue is `"a · · · ·"`. `•`, `\` and `⁄` are words too.
3. **A jump can't name a section with the word "Al" before another word.**
   `[Verse] a | [section Al Solo] b | [return to Al Solo]`
   - Right: a b b. README.md allows an unusual name, and `[repeat Al Solo]` finds this one.
   - Seen: exit 1, with "leads to a section or a sign that isn't on the sheet". `[go to Al Solo]` and
     `[return to Weird Al Solo]` fail in the same way.

### For the owner to decide
These follow the written rules, or no rule covers them, but each can give a drummer the wrong chart.
There's no warning unless one is mentioned.
- **A count that ends a phrase in round brackets repeats the section.** `[Verse] a | b (oh yeah x2) |`
  plays both bars twice, and prints `b (oh yeah`. `(Chorus x2)` after a verse doubles the verse too,
  while its warning, like README.md, says that it's read as words. `(Chorus x 2)` doubles nothing.
- **A recall before a `:|` isn't a recall if bars follow with no section's name.** The four lines
  `[Chorus] | c |`, `|: [Verse] a |`, `[Chorus] :|` and `| d |` play c a a d, and not c a c a c d.
- **Anything after a section's mark is a bar.** `[Verse 1]:` above a line of bars adds a bar of `:`.
  `[Chorus]:` or `[Chorus] # as before` is a new chorus of one bar, and not a recall. A line of `-----`
  between sections is a bar too.
- **A direction between `:|` and `[2.]` belongs to the first ending.** After the D.C. in
  `[Verse] |: a | [1.] b :| [to coda] [2.] c | [D.C. al coda] [Coda] d`, it plays a b d, and not a b a d.
- **A count beside a return repeats the section that it's in.**
  `[Chorus] a | [Verse 2] b | [return to chorus] [repeat twice]` doubles the verse, and not the chorus.
- **A `[to coda]` in a recalled chorus acts the first time through,** unless a jump goes back over the
  written one. `[Chorus] a | [to coda] [Verse] b | [Chorus] [Coda] c` plays a c, and warns of unplayed bars.
- **A repeat in a middle ending** is read as a second repeat, as README.md says. Its example plays
  a b a c d e d f d g, where the nested reading ends in a g.
- **A tempo beside a recall does nothing for it.** A closing `[tempo 60] [Chorus]` is played at the old
  tempo. And a meter in a first ending holds for the second: in `|: a | [1.] [3/4] b :| [2.] c`, c is in 3/4.
- **A blank beside a repeat sign isn't a bar.** `a |   |: b :|   | c` has four bars, and not six.
- **A lone CR or a Unicode line separator (U+2028) doesn't end a line.** Bars that follow a comment and
  a U+2028 are lost. With CR line ends, a `[D.C.]` in a later line's comment is taken.
- **Two songs in one file are one song.** The second takes the first's meter, and its `[D.C.]` goes to the
  top of the first.

## 2027-01-08, a second look at 25c162e
The code is the same as above, so I looked elsewhere. I ran about 120 hand-written sheets and commands:
several ways out in one song, jumps from an early ending, names and lyrics in other scripts, invisible
characters, lyrics that look like counts, the gaps that NOTES.md names, and odd options and paths.

I built 10,000 songs from a known playing order, with nested repeats, endings and recalls, and varied
their spelling, spacing and comments. All came out right but 52, which have a count between two `:|`
(see below). I also joined 15,000 pairs of accepted sheets. None changed the other's order, though 2,293
were refused, nearly all for a count that closes a `|:`, or a section that opens with an ending.
5,000 tempos, 5,000 returns in one repeat and repeats 3,000 deep each took under half a second.

### Bugs, worst first
None of these is likely on an ordinary sheet.

4. **A `[to coda]` or `[fine]` in a repeat doesn't see a jump back from an early ending.**

       |: a | [fine] b | [1.] c [D.C. al fine] :| [2.] d

   - Right: a b c a b c a, as with a plain `[D.C.]`. README.md says that "al fine" makes this the jump
     that `[fine]` waits for, and it does go back over the `[fine]`.
   - Seen: exit 1, with "doesn't go back over the way out that it names". A `[D.S. al coda]` in the
     second of three endings is refused in the same way.
   - A song that ends can also be called a loop, against rule 5 in NOTES.md. This may be bug 1 again.
     `|: [Verse] a | [to Outro] b | [1.] c [go to Verse] :| [2.] d | [Outro] o` should play a b c a o,
     since pass 1 is the last that reaches `[to Outro]`. It exits 1, with "would loop forever".
5. **Some invisible characters make a bar.** U+2800 is the blank that's often pasted for an empty line.

       printf '| a | b |\n\342\240\200\n| c |\n' | tmp/main -

   - Right: three bars. NOTES.md says that an invisible character "never makes a bar".
   - Seen: four bars, of which the third looks empty, with exit 0 and no warning. On the line after a
     bare `[Chorus]`, it turns the recall into one empty bar, so the chorus is lost. U+FFFC, a NUL and
     a closing Ctrl-Z make a bar too.
6. **An invisible character after a non-ASCII one changes a word or a name.** After an ASCII one, it's
   ignored, as it should be. Below, `<200E>` stands for U+200E, and so on.
   - `a | –<200E> | –<200E> | [fill]`, with en dashes and `--compact`, should have a row of `(2 bars)` and
     the cue "a", since dashes aren't words. It has a row for each bar, and the cue `"a –� –�"`.
   - `[section Café<200B>] a | [Verse] b | [repeat Café]` should play a b a, as it does with "Cafe". It
     exits 1, with "names no section". If an earlier section has the name without that character, it's
     played in place of the later one, with no warning.
   - `| שלום<200F> |` should print just the word, and prints a `�` after it, in cues too. Pasted Hebrew and
     Arabic often have that right-to-left mark.

### For the owner to decide
Each of these gives a chart with no warning.
- **A count written before a repeat goes to what's above it.** The lines `[Verse] |: a :|` and
  `4x |: b :|` play a four times and b twice.
- **A lyric that's spelled like a count is one.** `I told you 100x | b` plays "I told you" 100 times.
- **A count between two `:|` goes to the inner repeat.** `|: a |: b :| x3 :|` plays b three times in each
  of two passes.
- **Some counts in round brackets are a bar of words.** `| a | b | (twice)` has three bars. So it is with
  `(3 times)`, `(repeat three times)` and `(back to chorus)`, though `(x 2)` gets a warning.
- **A `[fill]` after a line's last bar line is a bar of its own.** The lines `| a | b | [fill]` and `| c |`
  have four bars. `[Chorus] [fill]` is a new chorus of one bar, which later recalls then play.
- **A plain title, or `Capo 2`, above the first section is bar 1,** so every number and time is a bar late.
- **A line that starts with `#1` is a comment,** so its bars are lost. And the lines `a | b` and `c | d`
  are three bars, and not four.
- **A `:|:` after a last ending adds a pass.** `|: a | [1.] b :| [2.] c :|: d :|` plays a b a c a d d.
- **With numbered sections, `[repeat 1]` recalls section 1, but `[repeat 2]` doubles the one that it's in.**
- **A recall plays the bars that its section cuts.** `[Chorus] a | [go to Verse] cut | [Verse] v | [Chorus]`
  plays a v a cut.
