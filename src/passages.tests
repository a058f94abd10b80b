// What a recall plays.
import server/scenarios
import ./main { run }
import ./outputs { printed }
import ./playing { meters_and_tempos, order }

with scenarios

test "a recall plays a repeat that holds only its section's bars, wherever the signs stand" {
  expect order(
    "{each("[Tag] |: a :| [Verse]", "|: [Tag] a :| [Verse]", "|: [Tag] a [Verse] :|")} b | [Tag]"
  ) == "aabaa"
  expect order("|: i :| [Tag] |: |: a :| [1.] b :| [2.] c | [Tag]") == "iiaabaacaabaac"
  expect order("[Tag] |: [2.] b :| [1.] a :|x2 [Tag]") == "abab"
}

test "a recall ignores a repeat that holds anything else" {
  expect order("|: [Verse] a | [Chorus] |: b :| :| c | [Chorus] [Verse]") == "abbabbcbbca"
  expect order("[Tag] |: a [Tag] :|") == "aaaa"
  expect order("|: [Verse] a | [1.] [Tag] b | c :| [2.] [Coda] d | [Coda] [Tag] [Verse]")
    == "abcaddbca"
}

test "a recall is refused if another repeat's ending holds just some of its bars" {
  above = each(
    "|: a | [Tag] b | [1.] c :| [2.] d |",
    "[Tag] a | [1.] b :| [2.] [Verse] c |",
    "|: a | [1.] [Tag] b :| [2.] c |",
    "|: a | [1.] [Tag] b :| c [fine] |",
  )
  expect order("{above}\n[Tag]")
    == "[Tag] (line 2, column 1) recalls a section that's partly in an ending of a longer repeat. Write it out"
}

test "a recall can be in a repeat or an ending, whose signs don't pair with its section's" {
  expect order("[Tag] a | x2 [Tag] {each("x2", ":|")}") == "aaaaaa"
  expect order("[Tag] a | [1.] b :| [2.] c || |: [Verse] d |\n[1.] [Tag] :| [2.] [Tag]")
    == "abacdabacdabac"
  expect order("[Tag] a | [Tag] |: [Verse] b :|") == "aabb"
}

test "a recall plays straight through its section's directions and segno" {
  expect order("[Tag] a | [segno] b [D.S.] | c | [Tag] [Verse] d") == "abbcabcd"
  expect order("[Tag] a | [segno] b | [Tag] [Verse] c [D.S.]") == "ababcbabc"
}

test "a jump can lead to a recall, and a direction after one waits for all its bars" {
  above = "[Tag] a | b | [Verse] c |"
  expect order("{above} {each("[Tag] [return to tag]", "[segno] [Tag] [D.S.]")}") == "abcabab"
  expect order("{above} [Tag] [segno] [Coda] d [D.S.]") == "abcabdd"
  expect order("{above} [go to tag] d | [Tag] [fine] [Coda] e") == "abcab"
}

test "a recall has its section's meters and tempos, and changes none for the bars below" {
  expect meters_and_tempos(
    "[3/4] [Tag] a | [tempo 90] b | [Verse] [6/8] c | [tempo 60] [Tag] [5/4] [Coda] d"
  ) == "3/4@120 3/4@90 6/8@90 3/4@120 3/4@90 5/4@60"
  expect meters_and_tempos("[Tag] [3/4] a | [Verse] [6/8] b | [Tag] [Coda] c")
    == "3/4@120 6/8@120 3/4@120 6/8@120"
}

test "a way out acts where it is written, and not in a recall" {
  input = """
    [segno] [Chorus] | a | [to coda] b |
    [Verse] | c |
    [Chorus] [D.S. al coda]
    [Coda] | d |
    [Chorus]
    """
  chart = """
    Bar    Time  Meter  Tempo  Pass  Words

    Chorus
      1  0:00.0    4/4    120        a
      2  0:02.0    4/4    120        b

    Verse
      3  0:04.0    4/4    120        c

    Chorus (2nd time)
      4  0:06.0    4/4    120        a
      5  0:08.0    4/4    120        b
                                       -> [D.S. al coda]

    Chorus (3rd time)
      6  0:10.0    4/4    120        a
                                       -> [to coda]

    Coda
      7  0:12.0    4/4    120        d

    Chorus (4th time)
      8  0:14.0    4/4    120        a
      9  0:16.0    4/4    120        b

    Total: 9 bars, 36 beats, 0:18.0
    """
  expect run(input) == printed(chart)
}

test "a recalled bar shows the passes around the recall, and then its own" {
  input = """
    [Chorus] | a | x2
    |: [Verse] b | [1.] [Chorus] :| [2.] [Bridge] c |
    [Chorus] x2
    """
  chart = """
    Bar    Time  Meter  Tempo                   Pass  Words

    Chorus
      1  0:00.0    4/4    120                 1 of 2  a
      2  0:02.0    4/4    120                 2 of 2  a

    Verse
      3  0:04.0    4/4    120                 1 of 2  b

    Chorus (2nd time)
      4  0:06.0    4/4    120  ending 1 of 2, 1 of 2  a
      5  0:08.0    4/4    120  ending 1 of 2, 2 of 2  a

    Verse (2nd time)
      6  0:10.0    4/4    120                 2 of 2  b

    Bridge
      7  0:12.0    4/4    120          ending 2 of 2  c

    Chorus (3rd time)
      8  0:14.0    4/4    120         1 of 2, 1 of 2  a
      9  0:16.0    4/4    120         1 of 2, 2 of 2  a
     10  0:18.0    4/4    120         2 of 2, 1 of 2  a
     11  0:20.0    4/4    120         2 of 2, 2 of 2  a

    Total: 11 bars, 44 beats, 0:22.0
    """
  expect run(input) == printed(chart)
}

test "a recall has its section's meter and tempo, and cues lead into it and out of it" {
  input = """
    [Verse 1] | left the light | on all night |
    [Chorus] | [fill] come on | home to me |
    [Verse 2] | miles of rain |
    [Chorus]
    [Bridge] [6/8] [tempo 90] | [fill] so far away |
    [Chorus x2]
    [Outro] | home |
    """
  chart = """
    Bar    Time  Meter  Tempo    Pass  Words

    Verse 1
      1  0:00.0    4/4    120          left the light
      2  0:02.0    4/4    120          on all night

    Chorus
      3  0:04.0    4/4    120          [FILL] come on
                                         * fill after "the light on all night"
      4  0:06.0    4/4    120          home to me

    Verse 2
      5  0:08.0    4/4    120          miles of rain

    Chorus (2nd time)
      6  0:10.0    4/4    120          [FILL] come on
                                         * fill after "to me miles of rain"
      7  0:12.0    4/4    120          home to me

    Bridge
      8  0:14.0    6/8     90          [FILL] so far away
                                         * fill after "come on home to me"

    Chorus (3rd time)
      9  0:16.0    4/4    120  1 of 2  [FILL] come on
                                         * fill after "to me so far away"
     10  0:18.0    4/4    120  1 of 2  home to me
     11  0:20.0    4/4    120  2 of 2  [FILL] come on
                                         * fill after "come on home to me"
     12  0:22.0    4/4    120  2 of 2  home to me

    Outro
     13  0:24.0    6/8     90          home

    Total: 13 bars, 56 beats, 0:26.0
    """
  expect run(input) == printed(chart)
}
