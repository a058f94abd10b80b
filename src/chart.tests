import server/scenarios
import ./main { plain, run, run_with }
import ./outputs { printed }

with scenarios

test "a sheet with no directions is charted as it's written" {
  chart = """
    Plain Song

    Bar    Time  Meter   Tempo  Pass  Words
      1  0:00.0    4/4     120        -

    Verse
      2  0:02.0    4/4     120        one two
      3  0:04.0    3/4     120        three

    verse (2nd time)
      4  0:05.5    6/8  3/8=50        four

    Total: 4 bars, 17 beats, 0:07.9
    """
  expect run_with("plain.txt") == printed(chart)
  expect run(plain) == printed(chart)
}

test "the example is unfolded in full" {
  chart = """
    Porch Light

    Bar    Time  Meter  Tempo           Pass  Words

    Intro
      1  0:00.0    4/4     96                 -
      2  0:02.5    4/4     96                 [FILL]
                                                * fill (snare) before any words

    Verse
      3  0:05.0    4/4     96         1 of 2  Left the porch light
      4  0:07.5    4/4     96         1 of 2  on all night
      5  0:10.0    4/4     96  ending 1 of 2  just in case
      6  0:12.5    4/4     96         2 of 2  Left the porch light
      7  0:15.0    4/4     96         2 of 2  on all night
      8  0:17.5    4/4     96  ending 2 of 2  you lost your way [FILL]
                                                * fill (toms) after "night you lost your way"

    Chorus
      9  0:20.0    4/4     96         1 of 2  Come on
     10  0:22.5    4/4     96         1 of 2  home to me
     11  0:25.0    4/4     96         2 of 2  Come on
     12  0:27.5    4/4     96         2 of 2  home to me

    Bridge
     13  0:30.0    6/8     96                 Miles and
     14  0:31.9    6/8     96                 miles of rain [FILL]
                                                * fill after "Miles and miles of rain"
                                                -> [return to the chorus]

    Chorus (2nd time)
     15  0:33.8    4/4     96         1 of 2  Come on
     16  0:36.3    4/4     96         1 of 2  home to me
     17  0:38.8    4/4     96         2 of 2  Come on
     18  0:41.3    4/4     96         2 of 2  home to me
                                                -> [to coda]

    Coda
     19  0:43.8    4/4     96                 [FILL] Home
                                                * fill (cymbals) after "Come on home to me"

    Total: 19 bars, 80 beats, 0:46.3
    """
  expect run_with("song.txt") == printed(chart)
}

test "a jump back shows the meter and tempo that it restores, and its fill's new cue" {
  input = """
    [title Slow Waltz] [3/4] [tempo 90]
    [Verse] | [fill] hold me | close [fine] |
    [Bridge] [6/8] [tempo 3/8=50] | far from | home [D.C. al fine] |
    """
  chart = """
    Slow Waltz

    Bar    Time  Meter   Tempo  Pass  Words

    Verse
      1  0:00.0    3/4      90        [FILL] hold me
                                        * fill before any words
      2  0:02.0    3/4      90        close

    Bridge
      3  0:04.0    6/8  3/8=50        far from
      4  0:06.4    6/8  3/8=50        home
                                        -> [D.C. al fine]

    Verse (2nd time)
      5  0:08.8    3/4      90        [FILL] hold me
                                        * fill after "me close far from home"
      6  0:10.8    3/4      90        close

    Total: 6 bars, 24 beats, 0:12.8
    """
  expect run(input) == printed(chart)
}

test "each fill is printed with its cue" {
  input = "| [fill] | here we [fill: toms] go | - | [fill] |"
  chart = """
    Bar    Time  Meter  Tempo  Pass  Words
      1  0:00.0    4/4    120        [FILL]
                                       * fill before any words
      2  0:02.0    4/4    120        here we [FILL] go
                                       * fill (toms) after "here we"
      3  0:04.0    4/4    120        -
      4  0:06.0    4/4    120        [FILL]
                                       * fill after "here we go", sung 2 bars earlier

    Total: 4 bars, 16 beats, 0:08.0
    """
  expect run(input) == printed(chart)
}

test "of several titles, the first is printed" {
  expect run("[title One] a | [title Two]").stdout.starts_with("One\n\nBar")
}
