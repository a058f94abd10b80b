// The runs of bars that --compact joins into one row.
import server/scenarios
import ./main { run }
import ./outputs { printed }

with scenarios

test "a compact chart has one row for a run of bars with no words, but not for a lone one" {
  input = """
    [tempo 96]
    [Intro] | - | - | - | - |
    [Verse] | left the light | - | on all night | / / / / | % | ... | [fill: toms] |
    """
  chart = """
     Bar    Time  Meter  Tempo  Pass  Words

    Intro
     1-4  0:00.0    4/4     96        (4 bars)

    Verse
       5  0:10.0    4/4     96        left the light
       6  0:12.5    4/4     96        -
       7  0:15.0    4/4     96        on all night
    8-10  0:17.5    4/4     96        (3 bars)
      11  0:25.0    4/4     96        [FILL]
                                        * fill (toms) after "on all night", sung 4 bars earlier

    Total: 11 bars, 44 beats, 0:27.5
    """
  expect run(input, "--compact") == printed(chart)
}

test "a fill ends a run, which shows its pass only if all its bars share it" {
  input = """
    [Verse] | come on home |
    [Solo] |: - | - | - | - [fill] :|
    [Outro] |: - | - :| x8
    """
  chart = """
      Bar    Time  Meter  Tempo    Pass  Words

    Verse
        1  0:00.0    4/4    120          come on home

    Solo
      2-4  0:02.0    4/4    120  1 of 2  (3 bars)
        5  0:08.0    4/4    120  1 of 2  - [FILL]
                                           * fill after "come on home", sung 4 bars earlier
      6-8  0:10.0    4/4    120  2 of 2  (3 bars)
        9  0:16.0    4/4    120  2 of 2  - [FILL]
                                           * fill after "come on home", sung 8 bars earlier

    Outro
    10-25  0:18.0    4/4    120          (16 bars)

    Total: 25 bars, 100 beats, 0:50.0
    """
  expect run(input, "--compact") == printed(chart)
}

test "a heading or a jump ends a run" {
  input = """
    | - | - | hey | - | - | [D.C.]
    [Solo] | - | - |
    [Outro] | - |
    """
  chart = """
      Bar    Time  Meter  Tempo  Pass  Words
      1-2  0:00.0    4/4    120        (2 bars)
        3  0:04.0    4/4    120        hey
      4-5  0:06.0    4/4    120        (2 bars)
                                         -> [D.C.]
      6-7  0:10.0    4/4    120        (2 bars)
        8  0:14.0    4/4    120        hey
     9-10  0:16.0    4/4    120        (2 bars)

    Solo
    11-12  0:20.0    4/4    120        (2 bars)

    Outro
       13  0:24.0    4/4    120        -

    Total: 13 bars, 52 beats, 0:26.0
    """
  expect run(input, "--compact") == printed(chart)
}

test "a run has only the stretch's bars" {
  input = """
    [Intro] [3/4] | - | x8
    [Verse] | long road | - | - | - |
    """
  chart = """
    Bar    Time  Meter  Tempo  Pass  Words

    Intro
    6-8  0:07.5    3/4    120        (3 bars)

    Verse
      9  0:12.0    3/4    120        long road
     10  0:13.5    3/4    120        -

    Total: 5 bars, 15 beats, 0:07.5
    """
  expect run(input, "--from 6 --to 10 --compact") == printed(chart)
}

test "a run goes on through a recall's passes and endings" {
  input = """
    [Interlude] |: - | - | [1.] - :| [2.] - | [fill] ||
    [Verse] | miles of rain |
    [Interlude]
    """
  chart = """
     Bar    Time  Meter  Tempo           Pass  Words

    Interlude (2nd time)
    9-14  0:16.0    4/4    120                 (6 bars)
      15  0:28.0    4/4    120  ending 2 of 2  [FILL]
                                                 * fill after "miles of rain", sung 7 bars earlier

    Total: 7 bars, 28 beats, 0:14.0
    """
  expect run(input, "--only Interlude:2 --compact") == printed(chart)
}

test "a change of meter or tempo ends a run, but one that's only written again doesn't" {
  input = "|: - | [4/4] [tempo 120] - | [3/4] - | - :| [tempo 60] - | - |"
  chart = """
     Bar    Time  Meter  Tempo    Pass  Words
     1-2  0:00.0    4/4    120  1 of 2  (2 bars)
     3-4  0:04.0    3/4    120  1 of 2  (2 bars)
     5-6  0:07.0    4/4    120  2 of 2  (2 bars)
     7-8  0:11.0    3/4    120  2 of 2  (2 bars)
    9-10  0:14.0    3/4     60          (2 bars)

    Total: 10 bars, 34 beats, 0:20.0
    """
  expect run(input, "--compact") == printed(chart)
}

test "a run's hidden passes and times don't widen its columns" {
  // Its first and last bars are both on pass 1 of 2.
  input = "[tempo 1] |: - :| |: - | a :|"
  chart = """
    Bar    Time  Meter  Tempo  Pass  Words
    1-3  0:00.0    4/4      1        (3 bars)

    Total: 3 bars, 12 beats, 12:00.0
    """
  expect run(input, "--compact --to 3") == printed(chart)
}

test "a run ends where a repeat goes back to before the first section" {
  chart = """
    Bar    Time  Meter  Tempo    Pass  Words

    Solo
    2-3  0:02.0    4/4    120  1 of 2  (2 bars)

      4  0:06.0    4/4    120  2 of 2  -

    Total: 3 bars, 12 beats, 0:06.0
    """
  expect run("|: - | [Solo] - | - :|", "--compact --from 2 --to 4") == printed(chart)
}
