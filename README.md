# Lyric Sheet Road Map

This command is for a drummer who practices from a lyric sheet. You mark the sheet with bar lines,
fills, repeats and jumps. The command follows those marks, and prints the song bar by bar in the order
that it's played, with the time of each bar and the words that are sung just before each fill.

## A first chart
This sheet is in examples/porch-light.txt:

    [title Porch Light] [4/4] [tempo 96]

    [Intro]  | - | [fill: snare] |
    [Verse]  |: Left the porch light | on all night |
             [1.] just in case :|
             [2.] you lost your way [fill: toms] |
    [Chorus] | Come on | home to me | [repeat twice] [to coda]
    [Bridge] [6/8] | Miles and | miles of rain [fill] | [return to the chorus]
    [Coda]   [4/4] | [fill: cymbals] Home |

Build the program once, and then give it the sheet:

    stet release -o out/roadmap
    out/roadmap examples/porch-light.txt

It prints this chart:

    Porch Light

    Bar    Time  Meter  Tempo           Pass  Words

    Intro
      1  0:00.0    4/4     96                 -
      2  0:02.5    4/4     96                 [FILL]
                                                * fill (snare) before any words

    Verse
      3  0:05.0    4/4     96         1 of 2  Left the porch light
      4  0:07.5    4/4     96         1 of 2  on all night
      5  0:10.0    4/4     96  ending 1 of 2  just in case
      6  0:12.5    4/4     96         2 of 2  Left the porch light
      7  0:15.0    4/4     96         2 of 2  on all night
      8  0:17.5    4/4     96  ending 2 of 2  you lost your way [FILL]
                                                * fill (toms) after "night you lost your way"

    Chorus
      9  0:20.0    4/4     96         1 of 2  Come on
     10  0:22.5    4/4     96         1 of 2  home to me
     11  0:25.0    4/4     96         2 of 2  Come on
     12  0:27.5    4/4     96         2 of 2  home to me

    Bridge
     13  0:30.0    6/8     96                 Miles and
     14  0:31.9    6/8     96                 miles of rain [FILL]
                                                * fill after "Miles and miles of rain"
                                                -> [return to the chorus]

    Chorus (2nd time)
     15  0:33.8    4/4     96         1 of 2  Come on
     16  0:36.3    4/4     96         1 of 2  home to me
     17  0:38.8    4/4     96         2 of 2  Come on
     18  0:41.3    4/4     96         2 of 2  home to me
                                                -> [to coda]

    Coda
     19  0:43.8    4/4     96                 [FILL] Home
                                                * fill (cymbals) after "Come on home to me"

    Total: 19 bars, 80 beats, 0:46.3

Time is when the bar starts, to the nearest tenth of a second, and Pass says which time through a repeat
you're on. A line with `->` shows a jump. A line with `*` is a fill's cue, which is the last five words
sung before it. A cue doesn't join words across a bar that has none. Dashes, slashes, dots and `%` only
hold a place, and aren't words.

## Practicing part of a song
You can print just a stretch of the song. It keeps the whole song's bar numbers and times, and its total
covers just the stretch.

    out/roadmap examples/porch-light.txt --from 5 --to 8   # bars 5 to 8
    out/roadmap examples/porch-light.txt --from Bridge     # from the bridge to the end
    out/roadmap examples/porch-light.txt --only Chorus:2   # the second chorus

To read the sheet from standard input, write `-` in place of the file:

    echo '|: one | two [fill] :|' | out/roadmap -

If the sheet has a mistake, you get a message in place of the chart, which gives the line and column of
any mark that's at fault. The exit code is 1 for a mistake on the sheet, 2 for a bad option, stretch or
file, and 3 if the chart couldn't be written.

## Marking a sheet
Only bar lines divide bars, so a bar can run on to the next line. A fill goes among the words, and every
other mark goes beside a bar line. Case doesn't matter. A line that starts with `#` is a comment, even
if it's a lyric.

| Mark | Meaning |
|-|-|
| `\|` `\|\|` | These are a bar line and a double bar. Write `-` for a bar without words. |
| `[title Porch Light]` | This is the song's title. |
| `[Verse 2]` `[Chorus]` `[Coda]` | A section starts here. For an unusual name, write `[section Big Finish]`. |
| `[fill]` `[fill: toms]` | Play a fill. |
| `[6/8]` | This is the meter from here on down the page. It's 4/4 until one is written. |
| `[tempo 96]` `[tempo 3/8=60]` | This is the tempo from here on down the page, in quarter notes a minute unless you name another note. It's 120 until one is written. |
| `\|:` … `:\|` | Play these bars twice. Repeats can nest. |
| `[repeat twice]` `[repeat 3 times]` `x3` | This is a count: play that many times in all. Write it beside a `:\|` or in place of one. With no `\|:` it goes back to the start of the section. |
| `[1.]` `[2.]` `[1,3.]` `[1-3.]` | This is the ending for those passes. Endings can be in any order. Close each but the last with `:\|`. |
| `[repeat the chorus]` `[Chorus x2]` | This is a recall: play that section again here. A section's mark with no bars does the same. |
| `[return to Chorus]` `[D.C.]` `[D.S.]` | Jump back once, to a section, to the top or to `[segno]`, and play on from there. |
| `[go to Outro]` | Jump every time, either way. |
| `[to coda]` `[to Outro]` `[fine]` | This is a way out: leave for the closing section, or stop, after the last jump back over this mark. |
| `[D.S. al coda]` `[return to Verse al fine]` | Make this the jump that `[to coda]` or `[fine]` waits for. |

A section, a second ending or a coda with no meter or tempo of its own takes the one that's written
above it, and not the one that was just played.

## Playing a section again
A section's mark with no bars before the next section, or the sheet's end, is a **recall**. It plays the
last section of that name that's written out above it. This is examples/long-road.txt:

    [title Long Road]

    [Verse 1] | Left the light | on all night |
    [Chorus]  | [fill] Come on | home to me |
    [Verse 2] | Miles of rain |
    [Chorus]
    [Bridge]  [6/8] [tempo 90] | So far away |
    [Chorus x2]
    [Outro]   | Home |

`out/roadmap examples/long-road.txt` prints this chart:

    Long Road

    Bar    Time  Meter  Tempo    Pass  Words

    Verse 1
      1  0:00.0    4/4    120          Left the light
      2  0:02.0    4/4    120          on all night

    Chorus
      3  0:04.0    4/4    120          [FILL] Come on
                                         * fill after "the light on all night"
      4  0:06.0    4/4    120          home to me

    Verse 2
      5  0:08.0    4/4    120          Miles of rain

    Chorus (2nd time)
      6  0:10.0    4/4    120          [FILL] Come on
                                         * fill after "to me Miles of rain"
      7  0:12.0    4/4    120          home to me

    Bridge
      8  0:14.0    6/8     90          So far away

    Chorus (3rd time)
      9  0:16.0    4/4    120  1 of 2  [FILL] Come on
                                         * fill after "to me So far away"
     10  0:18.0    4/4    120  1 of 2  home to me
     11  0:20.0    4/4    120  2 of 2  [FILL] Come on
                                         * fill after "Come on home to me"
     12  0:22.0    4/4    120  2 of 2  home to me

    Outro
     13  0:24.0    6/8     90          Home

    Total: 13 bars, 56 beats, 0:26.0

You can also write `[repeat the chorus]`, with any section's name. A recall can end in a count, which
repeats just the recall, as in `[Chorus 2x]`, `[Chorus x 2]`, `[repeat the chorus twice]` or
`[repeat Verse 2 3 times]`. A section's whole name is tried first. Bars after a recall need a section's
name. After a plain `[Chorus]` they're a new chorus, and after the other forms they're refused.

**A recall isn't a jump.** `[return to Chorus]` goes back up the page and plays on from there, so the
verses in between come again. A recall plays just the section, and then goes on down the page. It
plays straight through any direction or `[segno]` in that section. It's a section like any other, so
a jump can lead to it, and `--only Chorus:2` finds it.

## A shorter chart
With `--compact`, two or more bars in a row with no words and no fill become one row.

    $ echo '[Verse] come on home | [Solo] |: - | - | - | - [fill] :| [Outro] |: - | - :| x8' |
        out/roadmap - --compact
      Bar    Time  Meter  Tempo    Pass  Words

    Verse
        1  0:00.0    4/4    120          come on home

    Solo
      2-4  0:02.0    4/4    120  1 of 2  (3 bars)
        5  0:08.0    4/4    120  1 of 2  - [FILL]
                                           * fill after "come on home", sung 4 bars earlier
      6-8  0:10.0    4/4    120  2 of 2  (3 bars)
        9  0:16.0    4/4    120  2 of 2  - [FILL]
                                           * fill after "come on home", sung 8 bars earlier

    Outro
    10-25  0:18.0    4/4    120          (16 bars)

    Total: 25 bars, 100 beats, 0:50.0

A run's time is when it starts. It goes on through a repeat's passes and endings, and its Pass is blank
unless that's the same for all its bars. It ends at a section's heading, a `->` line, or a change of
meter or tempo. With `--from`, `--to` or `--only`, a run has only the stretch's bars.

## Rarer rules
### Counts
`×` is the same as `x`, and in square brackets a space is allowed, as in `[x 3]`. A count can have both
round brackets, as in `(x2)`, or neither. With only one it's a word, so `(oh yeah x2)` repeats nothing.

A count at a line's end repeats the section so far, and not just that line. To repeat just the line,
give it its own signs, as in `|: home to me :| x2`. A second count with no `|:` in one section could
be read both ways, so it's refused.

A count with no `:|` closes the `|:` before it. If a later repeat is then left with a `:|` and no `|:`,
the sheet is refused, and that count needs its own `|:` and `:|`.

### A repeat inside an ending
A repeat with endings that starts partway through a middle ending is read as a second repeat. So
`|: a | [1.] b :| [2.] c |: d | [1.] e :| [2.] f || :| [3.] g` is two repeats in a row. To nest them,
put a count on the first ending: `[1.] b :|x3`.

### Directions in a repeat
A direction, even `[go to]`, acts only on the last pass of each repeat around it, or in an ending, on
that ending's last. If the song comes to a direction on other passes, but never on that one, the sheet
is refused at the first such direction on the page:

    $ echo '|: v | [go to Outro] [Chorus] c [return to Chorus] :| [Outro] o' | out/roadmap -
    roadmap: [return to Chorus] (line 1, column 33) can't act, since a jump skips it on its last pass. Write the repeat out

Coming to a direction is enough, even if it isn't taken then, like a `[to coda]` that's still waiting.
One that's never reached, or that only a recall plays through, isn't refused.

### Directions that loop
Directions that never end are reported in place of the chart:

    $ echo '[Verse] one | two | [go to Verse]' | out/roadmap -
    roadmap: these directions would loop forever:
      [go to Verse] (line 1, column 21) leads to [Verse] (line 1, column 1)
    Use [return to NAME] to go back just once, or leave the loop by [fine] or [to coda].

### More on recalls
A recall can be in a repeat or an ending. It plays in full each repeat that holds only its section's
bars, with the endings, and ignores one that holds other bars too. But if an ending of that longer
repeat holds some of the section's bars and not all, the recall is refused. So after
`|: [Verse] a | [Chorus] b | [1.] c :| [2.] d`, you have to write the next chorus out.

Each recalled bar keeps the meter and the tempo that it has where it's written, as Long Road's last
chorus does. A meter or a tempo beside a recall affects only the written bars below it, so to play a
chorus slower, write it out. Nor does a recall change them for those bars: Long Road's outro is in 6/8.

### Words that look like a mark
Words that look like a mark are kept as words, with a warning on standard error:

    $ echo '| a | b | (repeat twice)' | out/roadmap - > chart.txt
    roadmap: warning: (repeat twice) (line 1, column 11) is read as words. If it's a mark, put it in square brackets

The command looks at words in round brackets, and at all that a bar has on one line, as in `Chorus:`.
It warns of a count, a meter, a plain fill, a section with a usual name, a D.C. or D.S., and a
direction or a recall that names a section of the sheet, as in `(Chorus x2)`. So "fine", "return to
sender" and "repeat after me" get no warning.

### Pasted text
A colon straight after a section's mark or a recall is ignored, as in `[Verse 1]:`. The one in
`[Chorus]:|` is part of the repeat sign.

Invisible characters that come with pasted text, such as a zero-width space, a right-to-left mark or a
NUL, are ignored wherever they stand, and a braille blank (U+2800) is a space. Joiners and variation
selectors that shape an emoji or a script's letters are printed, but never make a word on their own or
stop a name from matching.

## Limits
- A plain title or `Capo 2` above the first section is read as the words of bar 1.
- A `[fill]` after a line's last bar line begins a new bar.
- `·`, `•`, `\` and `⁄` count as words.
- A jump can't name a section such as "Al Solo".
- A way out in a repeat's body can't wait for a jump from an early ending, so
  `|: a | [fine] b | [1.] c [D.C. al fine] :| [2.] d` is refused.
- Straight after the `:|` of another repeat's ending, a repeat that opens with `[3.]` needs its own `|:`.

## What's proved, and what's only tested
A rule that's proved holds for every sheet. One that's only tested has been tried on many sheets.

The proofs start once a sheet's bars, marks and repeats have been read, and they end at the values that
go into the chart. So these jobs are only tested, for every rule below:
- Reading the sheet and the options is only tested. That includes what counts as a word, which names
  match, which signs pair up, each repeat's count, and each ending's bars and passes.
- It's only tested that the right sheets and stretches are refused, and that a valid one isn't.
- Printing the chart is only tested, with its Pass column, its headings and the warning of unplayed bars.

| Rule | What's proved | What's only tested |
|-|-|-|
| Order | From the top, and after each jump, you get the bars in order as if the repeats were written out. None is lost or added. | |
| Endings | An ending is played on the passes that it lists, unless a jump skips it, and on no other. If a repeat has endings, only its last pass can be without one. | No pass has two endings. |
| Jumps | A jump leads to the start of what it names, and `[fine]` to the end. A return always leads back. | If several marks have that name, it picks the right one. It joins a repeat on the right pass. |
| Directions in a repeat | A direction acts only on the last pass, or on its ending's last. You get no chart if the song comes to one only on other passes, unless that's in a recall. | No other sheet is refused for that, and the right mark is blamed. |
| `[to coda]` and `[fine]` | Say that a jump "al coda" takes you back over a `[to coda]`, and the coda is further on. You then leave at that mark the next time that it can act. The same goes for "al fine" and `[fine]`. | No other jump sets the mark off. With no "al", it waits for the right jump. |
| Loops | The search for a loop always finishes. It finds one exactly when the jumps never end, and blames just that loop's jumps. | Whether there's a loop depends on the choices that are only tested in the three rows above. |
| Recalls | A recall plays every bar of its section and no other. It heeds just the repeats that hold no other bars, and none of the section's directions. The other rows hold with recalls too. | The right marks are taken for recalls, and each finds the right section. |
| Meter and tempo | Each bar has the meter and the tempo last written above it, however you got there. | |
| Totals | Each bar's number and time count all the bars before it exactly, and the total adds up just the stretch. A time is rounded only to show it, by at most 0.05 s. | |
| Cues | Each fill has one cue, with the last five words sung and how many bars ago they ended. Only the song's start or a bar without words makes it shorter. | |
| Stretches | Each of a stretch's bars is in exactly one row, and the row has the whole chart's number, time and cues. One that's given by bar numbers starts and ends at those bars. | A section's name finds the right bars. |
| Compact charts | A bar with a word or a fill has a row to itself, and the total is the same. A run hides no jump, meter or tempo. Without `--compact`, every row is one bar. | Bars are joined wherever they can be, and a heading ends a run. |
| Words like marks | Their warnings come only after the chart is written or its stretch is refused, and don't change the exit code. | The right words get a warning, and looking for them doesn't change the chart. |

That the command always finishes printing is only tested. Indexes and arithmetic that aren't proved
safe are checked at run time.

The tests have worked examples and a song of nearly a million bars. They also compare all that the
command prints with a slow model, for generated songs and stretches of them, with and without recalls and
`--compact`. Those songs nest up to three deep, with their endings in order and spelled so that they
can be read in only one way. Endings that are out of order are tested on pairs of repeats.
Another model gives the order or the refusal for every sheet of three lines, each with or without a
section, a `|:`, a `:|`, a count and a pair of endings.

To check all of this, run `stet prove --thorough` and then `stet test --thorough --scripts`. For the exact
words of the proofs, start with src/places.stet, which defines the written-out song, and
src/performance.stet, which defines the bars that it asks for. NOTES.md has the finer rules.
