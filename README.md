# Lyric Sheet Road Map

Unfolds the repeats, alternate endings and jumps in a marked lyric sheet into a bar-by-bar practice
chart for a drummer. Build it with `stet release -o out/roadmap`.

    out/roadmap examples/porch-light.txt                   # the whole song
    out/roadmap examples/porch-light.txt --from 5 --to 8   # a stretch of bars
    out/roadmap examples/porch-light.txt --only Chorus:2   # the second chorus
    out/roadmap examples/porch-light.txt --compact         # one row for a run of bars with no words
    echo '|: one | two [fill] :|' | out/roadmap -          # a sheet on standard input

That example's sheet is:

    [title Porch Light] [4/4] [tempo 96]

    [Intro]  | - | [fill: snare] |
    [Verse]  |: Left the porch light | on all night |
             [1.] just in case :|
             [2.] you lost your way [fill: toms] |
    [Chorus] | Come on | home to me | [repeat twice] [to coda]
    [Bridge] [6/8] | Miles and | miles of rain [fill] | [return to the chorus]
    [Coda]   [4/4] | [fill: cymbals] Home |

and with `--from Bridge` its chart is:

    Porch Light

    Bar    Time  Meter  Tempo    Pass  Words

    Bridge
     13  0:30.0    6/8     96          Miles and
     14  0:31.9    6/8     96          miles of rain [FILL]
                                         * fill after "Miles and miles of rain"
                                         -> [return to the chorus]

    Chorus (2nd time)
     15  0:33.8    4/4     96  1 of 2  Come on
     16  0:36.3    4/4     96  1 of 2  home to me
     17  0:38.8    4/4     96  2 of 2  Come on
     18  0:41.3    4/4     96  2 of 2  home to me
                                         -> [to coda]

    Coda
     19  0:43.8    4/4     96          [FILL] Home
                                         * fill (cymbals) after "Come on home to me"

    Total: 7 bars, 32 beats, 0:16.3

A stretch keeps the whole song's bar numbers and times, and its total covers just the stretch.

## A shorter chart
With `--compact`, two or more bars in a row with no words and no fill become one row. Dashes, slashes,
dots and `%` aren't words.

    $ echo '[Verse] come on home | [Solo] |: - | - | - | - [fill] :| [Outro] |: - | - :| x8' |
        out/roadmap - --compact
      Bar    Time  Meter  Tempo    Pass  Words

    Verse
        1  0:00.0    4/4    120          come on home

    Solo
      2-4  0:02.0    4/4    120  1 of 2  (3 bars)
        5  0:08.0    4/4    120  1 of 2  - [FILL]
                                           * fill after "come on home", sung 4 bars earlier
      6-8  0:10.0    4/4    120  2 of 2  (3 bars)
        9  0:16.0    4/4    120  2 of 2  - [FILL]
                                           * fill after "come on home", sung 8 bars earlier

    Outro
    10-25  0:18.0    4/4    120          (16 bars)

    Total: 25 bars, 100 beats, 0:50.0

A run's time is when it starts. It goes on through a repeat's passes and endings, and its Pass is blank
unless that's the same for all its bars. It ends at a section's heading, a `->` line, or a change of
meter or tempo. With `--from`, `--to` or `--only`, a run has only the stretch's bars.

## Marking a sheet
Only bar lines divide bars, so a bar can run on to the next line. A fill goes among the words, and
every other mark beside a bar line. Case doesn't matter, and a line that starts with `#` is a comment.

| Mark | Meaning |
|-|-|
| `\|` `\|\|` | A bar line, and a double bar. Write `-` for a bar without words. |
| `[title Porch Light]` | The song's title. |
| `[Verse 2]` `[Chorus]` `[Coda]` | A section. For an unusual name, write `[section Big Finish]`. |
| `[repeat the chorus]` `[Chorus x2]` | A recall: play that section again here. So is a section's mark with no bars. |
| `[6/8]` | The meter from here on down the page. It's 4/4 until one is written. |
| `[tempo 96]` `[tempo 3/8=60]` | Quarter notes a minute, or another note's. It's 120 until one is written. |
| `[fill]` `[fill: toms]` | A fill. |
| `\|:` … `:\|` | Play twice. Repeats can nest. |
| `[repeat twice]` `[repeat 3 times]` `x3` | Play that many times in all. Write it beside a `:\|` or in place of one. With no `\|:` it goes back to the start of the section. `×` is the same as `x`, and in square brackets a space is allowed, as in `[x 3]`. |
| `[1.]` `[2.]` `[1,3.]` `[1-3.]` | An ending for those passes. They can be in any order. Close each but the last with `:\|`. |
| `[return to Chorus]` `[D.C.]` `[D.S.]` | Jump back once: to a section, to the top, or to `[segno]`. |
| `[go to Outro]` | Jump every time, either way. |
| `[to coda]` `[to Outro]` `[fine]` | Leave for the closing section, or stop, after the last jump back over this mark. |
| `[D.S. al coda]` `[return to Verse al fine]` | Make this the jump that `[to coda]` or `[fine]` waits for. |

A colon straight after a section's mark or a recall is ignored, as in `[Verse 1]:`. The one in
`[Chorus]:|` is part of the repeat sign.

Invisible characters that come with pasted text, such as a zero-width space, a right-to-left mark or a
NUL, are ignored wherever they stand, and a braille blank (U+2800) is a space. Joiners and variation
selectors that shape an emoji or a script's letters are printed, but never make a word on their own or
stop a name from matching.

A direction, even `[go to]`, acts only on the last pass of each repeat around it, or in an ending, on
that ending's last. If the song comes to a direction on other passes, but never on that one, the sheet
is refused at the first such direction on the page:

    $ echo '|: v | [go to Outro] [Chorus] c [return to Chorus] :| [Outro] o' | out/roadmap -
    roadmap: [return to Chorus] (line 1, column 33) can't act, since a jump skips it on its last pass. Write the repeat out

Coming to a direction is enough, even if it isn't taken then, like a `[to coda]` that's still waiting.
One that's never reached, or that only a recall plays through, isn't refused.

A count can have both round brackets, as in `(x2)`, or neither. With only one it's a word, so
`(oh yeah x2)` repeats nothing.

A count at a line's end repeats the section so far, and not just that line. To repeat just the line,
give it its own signs, as in `|: home to me :| x2`. A second count with no `|:` in one section could
be read both ways, so it's refused.

A count with no `:|` closes the `|:` before it. If a later repeat is then left with a `:|` and no `|:`,
the sheet is refused, and that count needs its own `|:` and `:|`.

A repeat with endings that starts partway through a middle ending is read as a second repeat. So
`|: a | [1.] b :| [2.] c |: d | [1.] e :| [2.] f || :| [3.] g` is two repeats in a row. To nest them,
put a count on the first ending: `[1.] b :|x3`.

Words that look like a mark are kept as words, with a warning on standard error:

    $ echo '| a | b | (repeat twice)' | out/roadmap - > chart.txt
    roadmap: warning: (repeat twice) (line 1, column 11) is read as words. If it's a mark, put it in square brackets

The command looks at words in round brackets, and at all that a bar has on one line, as in `Chorus:`.
It warns of a count, a meter, a plain fill, a section with a usual name, a D.C. or D.S., and a
direction or a recall that names a section of the sheet, as in `(Chorus x2)`. So "fine", "return to
sender" and "repeat after me" get no warning.

Directions that never end are reported in place of the chart:

    $ echo '[Verse] one | two | [go to Verse]' | out/roadmap -
    roadmap: these directions would loop forever:
      [go to Verse] (line 1, column 21) leads to [Verse] (line 1, column 1)
    Use [return to NAME] to go back just once, or leave the loop by [fine] or [to coda].

The exit code is 1 for a mistake on the sheet, 2 for a bad option, stretch or file, and 3 if the
chart couldn't be written.

## Playing a section again
A section's mark with no bars before the next section, or the sheet's end, is a **recall**. It plays the
last section of that name that's written out above it. This is examples/long-road.txt:

    [title Long Road]

    [Verse 1] | Left the light | on all night |
    [Chorus]  | [fill] Come on | home to me |
    [Verse 2] | Miles of rain |
    [Chorus]
    [Bridge]  [6/8] [tempo 90] | So far away |
    [Chorus x2]
    [Outro]   | Home |

and its chart is:

    Long Road

    Bar    Time  Meter  Tempo    Pass  Words

    Verse 1
      1  0:00.0    4/4    120          Left the light
      2  0:02.0    4/4    120          on all night

    Chorus
      3  0:04.0    4/4    120          [FILL] Come on
                                         * fill after "the light on all night"
      4  0:06.0    4/4    120          home to me

    Verse 2
      5  0:08.0    4/4    120          Miles of rain

    Chorus (2nd time)
      6  0:10.0    4/4    120          [FILL] Come on
                                         * fill after "to me Miles of rain"
      7  0:12.0    4/4    120          home to me

    Bridge
      8  0:14.0    6/8     90          So far away

    Chorus (3rd time)
      9  0:16.0    4/4    120  1 of 2  [FILL] Come on
                                         * fill after "to me So far away"
     10  0:18.0    4/4    120  1 of 2  home to me
     11  0:20.0    4/4    120  2 of 2  [FILL] Come on
                                         * fill after "Come on home to me"
     12  0:22.0    4/4    120  2 of 2  home to me

    Outro
     13  0:24.0    6/8     90          Home

    Total: 13 bars, 56 beats, 0:26.0

You can also write `[repeat the chorus]`, with any section's name. A recall can end in a count, which
repeats just the recall, as in `[Chorus 2x]`, `[Chorus x 2]`, `[repeat the chorus twice]` or
`[repeat Verse 2 3 times]`. A section's whole name is tried first. Bars after a recall need a section's
name. After a plain `[Chorus]` they're a new chorus, and after the other forms they're refused.

**A recall isn't a jump.** `[return to Chorus]` goes back up the page and plays on from there, so the
verses in between come again. A recall plays just the section, and then goes on down the page. It
plays straight through any direction or `[segno]` in that section. It's a section like any other, so
a jump can lead to it, and `--only Chorus:2` finds it.

**Repeats and endings.** A recall can be in a repeat or an ending. It plays in full each repeat that
holds only its section's bars, with the endings, and ignores one that holds other bars too. But if an
ending of that longer repeat holds some of the section's bars and not all, the recall is refused. So
after `|: [Verse] a | [Chorus] b | [1.] c :| [2.] d`, you have to write the next chorus out.

**Meters and tempos.** Each bar keeps those that it has where it's written, as the last chorus does
above. A meter or a tempo beside a recall affects only the written bars below it, so to play a chorus
slower, write it out. Nor does a recall change them for those bars: the outro above is still in 6/8.

## What's proved, and what's tested
The proofs cover every sheet. They start from its bars, marks and repeats once those have been read,
and end at the values that go into the chart. So these jobs are only tested, for every rule below:
- Reading the sheet and the options. That includes what counts as a word, which names match, which
  signs pair up, each repeat's count, and each ending's bars and passes.
- Which sheets and stretches are refused, and that a valid one isn't.
- Printing the chart, with its Pass column, its section headings and the warning of unplayed bars.

| Rule | Proved | Only tested |
|-|-|-|
| Endings | A bar in an ending is played on every pass that the ending lists, unless a jump skips it, and on no other. A repeat has all the passes that its endings list, and only its last pass can be without an ending. | That no pass has two endings. |
| Order | Take the song with its repeats written out in full. From the start, and from each jump to the next, each of its bars is played once, in order, and no other bar is. | |
| Jumps | In a repeat, a direction acts only on the last pass, or in an ending, on that ending's last. If there's a chart, every direction that the song comes to, outside a recall, is also reached on that pass. It leads to the first bar of what it names, or for `[fine]`, to the end. It lands on a pass that plays that bar, or on pass 1 if the mark that it names stands before a repeat's opening ending. A return always leads back in playing order. | Which of several marks with one name it picks, and which of the passes that play the bar. That a sheet is refused only if a direction really is skipped, and which one is blamed. |
| `[to coda]` and `[fine]` | Such a mark waits for nothing but a jump back over it. If it leads ahead, it waits for each such jump that names it with "al". Once a jump that it waits for is taken, it acts the next time that it's reached, on the pass given under Jumps. | That a jump without that "al" doesn't set it off as well. If no jump names it, whether it waits at all, and for which. |
| Recalls | Each time that a recall is reached, it plays every bar of its section and no other. It heeds just the repeats that hold no other bars, with their endings, and none of the section's directions. Apart from that, the other rows hold with recalls too. | Which marks are recalls, and which section each names. |
| Meter | Each bar has the meter and the tempo last written before it on the page, however it was reached, even by a recall. | |
| Loops | The search for a loop covers every direction on the sheet, and always finishes. It finds one exactly when the jumps never end, and blames just the jumps of that loop. | The choices that are only tested under Jumps and `[to coda]`, which can make or break a loop. |
| Totals | A bar's length follows exactly from its meter and tempo. Its number and time count all the bars played before it, and the total adds up just the stretch's bars. A time is rounded only to show it, by at most 0.05 s. | |
| Cues | Each fill has one cue: the last five words sung before it, in playing order, and how many bars ago they ended. It has fewer only if the song's start or a bar without words cuts them short. | |
| Stretches | Each of a stretch's bars is in exactly one row. A row has the number, time and cues that its first bar has in the whole chart. A stretch that's given by bar numbers starts and ends at those bars. | Finding a section's bars. |
| Compact charts | A bar with a word or a fill has a row to itself, so it keeps its number, time and cues. The total is the same. A run's bars all have the meter and the tempo that it shows, with no jump between them. Without `--compact`, every row is one bar. | That bars are joined wherever they can be, and that a heading ends a run. |
| Words like marks | Their warnings come only after the chart is written or its stretch is refused, and leave the exit code as it was. | Which words get a warning, and that looking for them leaves the chart as it was. |

src/places.stet defines the written-out song, and src/performance.stet the bars that it asks for.
That the command always finishes printing is only tested. Indexes and arithmetic that aren't proved
safe are checked at run time.

The tests have worked examples and a song of nearly a million bars. They also compare all that the
command prints with a slow model, for generated songs and stretches of them, with and without recalls and
`--compact`. Those songs nest up to three deep, with their endings in order and spelled so that they
can be read in only one way. Endings that are out of order are tested on pairs of repeats.
Another model gives the order or the refusal for every sheet of three lines, each with or without a
section, a `|:`, a `:|`, a count and a pair of endings.
