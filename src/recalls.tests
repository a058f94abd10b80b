// Which marks are recalls, and which section and count each one names.
import server/scenarios
import ./main { run }
import ./outputs { printed, refused }
import ./playing { order }

with scenarios

test "a section with no bars plays the last one of its name that has some" {
  expect order("[Chorus] a | [fill] | [Verse] b | [chorus] [Outro] c | [Verse] [Chorus]")
    == "a*ba*cba*"
  expect order("[Tag] a | [Tag] [Tag] b | [Tag] [Tag] [Tag] c") == "aabbbc"
  expect order("[section The End] a | [section END]") == "aa"
}

test "a recall needs a section above it" {
  recall = each(
    "[Verse]",
    "[Verse x2]",
    "[repeat verse]",
    "[repeat the top]",
    "[Verse twice]",
    "[repeat verse 3 times]",
  )
  expect order("[Verse 1] a | {recall} [Verse] b")
    == "{recall} (line 1, column 15) names no section that has bars written above it"
}

test "bars after a mark that can only be a recall need a section's name" {
  recall = each("[Tag x2]", "[repeat tag]", "[repeat tag x2]", "[Tag twice]", "[Tag x 2]")
  expect order("[Tag] a | {recall} [3/4] | b")
    == "{recall} (line 1, column 11) is followed by bars that need a section's name"
}

test "a recall on a sheet with no bars is refused with its place" {
  recall = each("[Tag x2]", "[repeat tag]")
  expect order(recall)
    == "{recall} (line 1, column 1) names no section that has bars written above it"
  expect order("[Tag] unmarked words {recall}").starts_with("the sheet has no bars")
}

test "a recall that's refused is given with its place, and no chart" {
  expect run("|: [Verse] a | [Chorus] b | [1.] c :| [2.] d |\n[Bridge] | e |\n[Chorus]\n")
    == refused(
      1,
      "[Chorus] (line 3, column 1) recalls a section that's partly in an ending of a longer repeat. Write it out",
    )
  expect run("[Chorus] | a |\n[Verse] | b | [repeat chorus]\n| c |\n") == refused(
    1,
    "[repeat chorus] (line 2, column 15) is followed by bars that need a section's name",
  )
}

test "a recall can name any section, and end in a count" {
  expect order("[Chorus] a | {each("[repeat the chorus]", "[Repeat: CHORUS]")} |") == "aa"
  count = each("x3", "3X", "×3", "3×", "×\u{fe0f}3", "x 3", "X  3", "×\u{fe0f} 3", "3 Times")
  for start in ["verse 2", "repeat the Verse 2"] {
    expect order("[Verse 2] a | [{start} {count}] |") == "aaaa"
  }

  for start in ["repeat", "section"] {
    expect order("[section Good Times] a | [{start} good times {count}] [repeat good times]")
      == "aaaaa"
  }
}

test "a number that a count needs isn't part of the section's name" {
  above = "[Verse] a | [Verse 2] b |"
  expect order("{above} {each("[Verse 2 times]", "[Verse x 2]", "[Verse TWICE]")}") == "abaa"
  expect order("{above} {each("[Verse 2 2 times]", "[Verse 2 x 2]", "[Verse 2 twice]")}") == "abbb"
  mark = each("[Verse 2 x]", "[Verse 2 2]", "[Verse times]")
  expect order("{above} {mark}").starts_with("{mark} (line 1, column 27) isn't a known mark")
}

test "a section's whole name is tried before a count like x2, but [repeat 3] is always a count" {
  expect order("[Tag] a | [section Tag x2] b | [repeat tag x2] [Tag x3]") == "abbaaa"
  expect order("[section 3] a | [Tag] b | [repeat 3] [repeat the 3]") == "abbba"
}

test "a recall's heading shows whether its last word was a name or a count" {
  input = """
    [Tag] a | [section Tag x2] b |
    [repeat Tag x2]
    [Tag x3]
    """
  chart = """
    Bar    Time  Meter  Tempo    Pass  Words

    Tag
      1  0:00.0    4/4    120          a

    Tag x2
      2  0:02.0    4/4    120          b

    Tag x2 (2nd time)
      3  0:04.0    4/4    120          b

    Tag (2nd time)
      4  0:06.0    4/4    120  1 of 3  a
      5  0:08.0    4/4    120  2 of 3  a
      6  0:10.0    4/4    120  3 of 3  a

    Total: 6 bars, 24 beats, 0:12.0
    """
  expect run(input) == printed(chart)
}

test "a section's whole name is tried before a count in words" {
  name = each("Tag twice", "Tag 2 times", "Tag x 2")
  expect order("[Tag] a | [section {name}] b | [repeat {name}] [{name}] [repeat {name} twice]")
    == "abbbbb"
}

test "a count that can't be read is reported as one" {
  mark = each(
    "[repeat once]",
    "[repeat 1]",
    "[repeat x0]",
    "[repeat three times]",
    "[Tag x1]",
    "[Tag x 1]",
    "[Tag 1 times]",
    "[repeat 1 times]",
    "[repeat tag three times]",
    "[repeat tag x99999999999999999999]",
  )
  expect order("[Tag] a | {mark} b")
    == "{mark} (line 1, column 11) needs the number of plays in all, from 2 up, as in [repeat twice] or x3"
}

test "a count in unknown words is refused as a count, and not as a name" {
  expect run("[Chorus] | a | [repeat three times]\n") == refused(
    1,
    "[repeat three times] (line 1, column 16) needs the number of plays in all, from 2 up, as in [repeat twice] or x3",
  )
}

test "a recall's count repeats just the recall, and pairs with no other sign" {
  expect order("[Tag] a |: [Verse] b | [Tag x2] {each(":|", "x2", ":|x2")}") == "abaabaa"
  expect order("[Tag] a :| [Tag x2] x3") == "aaaaaaaaaaaaaa"
  expect order("[Tag] a |: [Verse] b | [1.] [Tag x3] :| [2.] [Tag x2] [Coda] c") == "abaaabaac"
}

test "a recall's count can be in words, or have a space" {
  input = """
    [Chorus] | a |
    [Verse 2] | b |
    [repeat the chorus twice]
    [repeat Verse 2 3 times]
    [Chorus x 2]
    """
  chart = """
    Bar    Time  Meter  Tempo    Pass  Words

    Chorus
      1  0:00.0    4/4    120          a

    Verse 2
      2  0:02.0    4/4    120          b

    Chorus (2nd time)
      3  0:04.0    4/4    120  1 of 2  a
      4  0:06.0    4/4    120  2 of 2  a

    Verse 2 (2nd time)
      5  0:08.0    4/4    120  1 of 3  b
      6  0:10.0    4/4    120  2 of 3  b
      7  0:12.0    4/4    120  3 of 3  b

    Chorus (3rd time)
      8  0:14.0    4/4    120  1 of 2  a
      9  0:16.0    4/4    120  2 of 2  a

    Total: 9 bars, 36 beats, 0:18.0
    """
  expect run(input) == printed(chart)
}

test "a section with bars keeps a name that ends like a count" {
  input = """
    [section Big Finish] | - | - |
    [section Big Finish x2] | - | - |
    """
  chart = """
    Bar    Time  Meter  Tempo  Pass  Words

    Big Finish
      1  0:00.0    4/4    120        -
      2  0:02.0    4/4    120        -

    Big Finish x2
      3  0:04.0    4/4    120        -
      4  0:06.0    4/4    120        -

    Total: 4 bars, 16 beats, 0:08.0
    """
  expect run(input) == printed(chart)
}
