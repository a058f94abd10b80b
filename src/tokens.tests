import server/scenarios
import ./main { run }
import ./marks { Problem }
import ./outputs { printed }
import ./sheet { outline }

with scenarios

test "repeat signs needn't have spaces around them" {
  expect outline("|:he said: a:|b::||") == "|: (he said: a) :| (b:) :||"
}

test "a colon straight after a section's mark or a recall is skipped, whatever follows it" {
  mark = each("[Verse 1]", "[section Big Finish]", "[Chorus x2]", "[repeat the chorus]")
  for rest in ["", "b |", " b |", " | b |", "\n| b |", " |: b :|", ":|", "[3/4] b |", "x2"] {
    expect outline("a |\n{mark}:{rest}") == outline("a |\n{mark} {rest}")
  }
}

test "any other colon is a word, or part of a repeat sign" {
  sign = each(":|", ":||", ":|:")
  expect outline("a | [Chorus]{sign}") == outline("a | [Chorus] {sign}")
  expect outline("[Chorus] : | [3/4]: | [fill]: | [x2]: |")
    == "[Chorus] (:) [3/4] (:) (* :) [x2] (:)"
}

test "a colon that's skipped still has its column" {
  expect sheet.parse("[Verse]: a] |") fails Problem {
    message: "a] (line 1, column 10) has no opening [",
  }
}

test "a colon after a section's mark or a recall isn't a bar" {
  input = """
    [Verse 1]:
    | a | b |
    [Chorus]: c |
    [Verse 2]: | d |
    [Chorus]:
    [Bridge]: |: e | [Chorus]:|
    [repeat Verse 2]:
    """
  chart = """
    Bar    Time  Meter  Tempo    Pass  Words

    Verse 1
      1  0:00.0    4/4    120          a
      2  0:02.0    4/4    120          b

    Chorus
      3  0:04.0    4/4    120          c

    Verse 2
      4  0:06.0    4/4    120          d

    Chorus (2nd time)
      5  0:08.0    4/4    120          c

    Bridge
      6  0:10.0    4/4    120  1 of 2  e

    Chorus (3rd time)
      7  0:12.0    4/4    120  1 of 2  c

    Bridge (2nd time)
      8  0:14.0    4/4    120  2 of 2  e

    Chorus (4th time)
      9  0:16.0    4/4    120  2 of 2  c

    Verse 2 (2nd time)
     10  0:18.0    4/4    120          d

    Total: 10 bars, 40 beats, 0:20.0
    """
  expect run(input) == printed(chart)
}
