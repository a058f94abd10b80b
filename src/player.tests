import ./playing { first_word, meters_and_tempos, order, play }
import ./song

test "a count can have a times sign" {
  expect order("| a | b | ×3") == "ababab"
  expect order("[Verse] | a | b | ×3\n[Chorus] | c | (2×)\n[Outro] | d | [x 2]\n") == "abababccdd"
}

test "a repeat restores the meter and tempo at its start" {
  expect meters_and_tempos("[3/4] |: a | [7/8] [tempo 90] b :| c")
    == "3/4@120 7/8@90 3/4@120 7/8@90 7/8@90"
}

test "a jump restores the meter and tempo that are written at its destination" {
  expect meters_and_tempos(
    "[6/8] i | [Chorus] a [to coda] | [5/4] [tempo 80] b [return to chorus] | [Coda] c"
  ) == "6/8@120 6/8@120 5/4@80 6/8@120 5/4@80"
}

// A bar that begins an ending has that ending's passes as its word.
table Scrap    | text: Str {
  bar          | "a |"
  start        | "|: a |"
  end          | "a :|"
  count        | "x3"
  double       | "a ||"
  section      | "[Verse] a |"
  first        | "[1.] 1 :|"
  pair         | "[1.] 1 :| [2.] 2 |"
  odd_and_even | "[1,3.] 13 :| [2.] 2 :|"
  third        | "[3.] 3 |"
  da_capo      | "[D.C.]"
  return_to    | "[return to verse]"
}

test "any jumble of signs is refused, or else loses no bar and plays no ending out of turn" (
  scraps: [Scrap?; 7],
) {
  text = scraps.filter_map(scrap => scrap?.text).join("\n")
  bars = play(text) catch _ { return }
  expect Set.of(bars.map(played => played.turn.place.at)).size
    == song.parse(text).items.count(item => item is :bar(_))
  for played in bars {
    if first_word(played) != "a" {
      expect first_word(played).contains("{played.turn.place.passes[0].number}")
    }
  }
}

test "a section with no bars plays the last one of its name that has some" {
  expect order("[Chorus] a | [fill] | [Verse] b | [chorus] [Outro] c | [Verse] [Chorus]")
    == "a*ba*cba*"
  expect order("[Tag] a | [Tag] [Tag] b | [Tag] [Tag] [Tag] c") == "aabbbc"
  expect order("[section The End] a | [section END]") == "aa"
}

test "a recall needs a section above it" {
  recall = each(
    "[Verse]",
    "[Verse x2]",
    "[repeat verse]",
    "[repeat the top]",
    "[Verse twice]",
    "[repeat verse 3 times]",
  )
  expect order("[Verse 1] a | {recall} [Verse] b")
    == "{recall} (line 1, column 15) names no section that has bars written above it"
}

test "a recall plays a repeat that holds only its section's bars, wherever the signs stand" {
  expect order(
    "{each("[Tag] |: a :| [Verse]", "|: [Tag] a :| [Verse]", "|: [Tag] a [Verse] :|")} b | [Tag]"
  ) == "aabaa"
  expect order("|: i :| [Tag] |: |: a :| [1.] b :| [2.] c | [Tag]") == "iiaabaacaabaac"
  expect order("[Tag] |: [2.] b :| [1.] a :|x2 [Tag]") == "abab"
}

test "a recall ignores a repeat that holds anything else" {
  expect order("|: [Verse] a | [Chorus] |: b :| :| c | [Chorus] [Verse]") == "abbabbcbbca"
  expect order("[Tag] |: a [Tag] :|") == "aaaa"
  expect order("|: [Verse] a | [1.] [Tag] b | c :| [2.] [Coda] d | [Coda] [Tag] [Verse]")
    == "abcaddbca"
}

test "a recall is refused if another repeat's ending holds just some of its bars" {
  above = each(
    "|: a | [Tag] b | [1.] c :| [2.] d |",
    "[Tag] a | [1.] b :| [2.] [Verse] c |",
    "|: a | [1.] [Tag] b :| [2.] c |",
    "|: a | [1.] [Tag] b :| c [fine] |",
  )
  expect order("{above}\n[Tag]")
    == "[Tag] (line 2, column 1) recalls a section that's partly in an ending of a longer repeat. Write it out"
}

test "a recall can be in a repeat or an ending, whose signs don't pair with its section's" {
  expect order("[Tag] a | x2 [Tag] {each("x2", ":|")}") == "aaaaaa"
  expect order("[Tag] a | [1.] b :| [2.] c || |: [Verse] d |\n[1.] [Tag] :| [2.] [Tag]")
    == "abacdabacdabac"
  expect order("[Tag] a | [Tag] |: [Verse] b :|") == "aabb"
}

test "a recall plays straight through its section's directions and segno" {
  expect order("[Tag] a | [segno] b [D.S.] | c | [Tag] [Verse] d") == "abbcabcd"
  expect order("[Tag] a | [segno] b | [Tag] [Verse] c [D.S.]") == "ababcbabc"
}

test "a jump can lead to a recall, and a direction after one waits for all its bars" {
  above = "[Tag] a | b | [Verse] c |"
  expect order("{above} {each("[Tag] [return to tag]", "[segno] [Tag] [D.S.]")}") == "abcabab"
  expect order("{above} [Tag] [segno] [Coda] d [D.S.]") == "abcabdd"
  expect order("{above} [go to tag] d | [Tag] [fine] [Coda] e") == "abcab"
}

test "a recall has its section's meters and tempos, and changes none for the bars below" {
  expect meters_and_tempos(
    "[3/4] [Tag] a | [tempo 90] b | [Verse] [6/8] c | [tempo 60] [Tag] [5/4] [Coda] d"
  ) == "3/4@120 3/4@90 6/8@90 3/4@120 3/4@90 5/4@60"
  expect meters_and_tempos("[Tag] [3/4] a | [Verse] [6/8] b | [Tag] [Coda] c")
    == "3/4@120 6/8@120 3/4@120 6/8@120"
}

test "bar lines around a recall make no empty bar" {
  recall = each("| [Tag] | [Coda]", "| [Tag] [Coda] |", "| [3/4] [Tag] [segno] || [Coda]")
  expect order("[Tag] a {recall} b | [Tag] |") == "aaba"
  expect order("[Tag] a | [Tag] :|") == "aaa"
}

test "a blank that holds no recall is still an empty bar" {
  start = each("| [Tag] |", "| [Tag] | |", "[Tag] | |", "b [Tag] | |", "| [Tag] | [Coda] |")
  expect order("[Tag] a |\n{start}\n[3/4] c |")
    .starts_with("| (line 2, column {start.size}) ends an empty bar")
}

test "a recall can name any section, and end in a count" {
  expect order("[Chorus] a | {each("[repeat the chorus]", "[Repeat: CHORUS]")} |") == "aa"
  count = each("x3", "3X", "×3", "3×", "×\u{fe0f}3", "x 3", "X  3", "×\u{fe0f} 3", "3 Times")
  for start in ["verse 2", "repeat the Verse 2"] {
    expect order("[Verse 2] a | [{start} {count}] |") == "aaaa"
  }

  for start in ["repeat", "section"] {
    expect order("[section Good Times] a | [{start} good times {count}] [repeat good times]")
      == "aaaaa"
  }
}

test "a number that a count needs isn't part of the section's name" {
  above = "[Verse] a | [Verse 2] b |"
  expect order("{above} {each("[Verse 2 times]", "[Verse x 2]", "[Verse TWICE]")}") == "abaa"
  expect order("{above} {each("[Verse 2 2 times]", "[Verse 2 x 2]", "[Verse 2 twice]")}") == "abbb"
  mark = each("[Verse 2 x]", "[Verse 2 2]", "[Verse times]")
  expect order("{above} {mark}").starts_with("{mark} (line 1, column 27) isn't a known mark")
}

test "a recall's count repeats just the recall, and pairs with no other sign" {
  expect order("[Tag] a |: [Verse] b | [Tag x2] {each(":|", "x2", ":|x2")}") == "abaabaa"
  expect order("[Tag] a :| [Tag x2] x3") == "aaaaaaaaaaaaaa"
  expect order("[Tag] a |: [Verse] b | [1.] [Tag x3] :| [2.] [Tag x2] [Coda] c") == "abaaabaac"
}

test "bars after a mark that can only be a recall need a section's name" {
  recall = each("[Tag x2]", "[repeat tag]", "[repeat tag x2]", "[Tag twice]", "[Tag x 2]")
  expect order("[Tag] a | {recall} [3/4] | b")
    == "{recall} (line 1, column 11) is followed by bars that need a section's name"
}

test "a count that can't be read is reported as one" {
  mark = each(
    "[repeat once]",
    "[repeat 1]",
    "[repeat x0]",
    "[repeat three times]",
    "[Tag x1]",
    "[Tag x 1]",
    "[Tag 1 times]",
    "[repeat 1 times]",
    "[repeat tag three times]",
    "[repeat tag x99999999999999999999]",
  )
  expect order("[Tag] a | {mark} b")
    == "{mark} (line 1, column 11) needs the number of plays in all, from 2 up, as in [repeat twice] or x3"
}

test "a name that looks like a count is read as it always was" {
  expect order("[Tag] a | [section Tag x2] b | [repeat tag x2] [Tag x3]") == "abbaaa"
  expect order("[section 3] a | [Tag] b | [repeat 3] [repeat the 3]") == "abbba"
}

test "a section's whole name is tried before a count in words" {
  name = each("Tag twice", "Tag 2 times", "Tag x 2")
  expect order("[Tag] a | [section {name}] b | [repeat {name}] [{name}] [repeat {name} twice]")
    == "abbbbb"
}

test "a recall on a sheet with no bars is refused with its place" {
  recall = each("[Tag x2]", "[repeat tag]")
  expect order(recall)
    == "{recall} (line 1, column 1) names no section that has bars written above it"
  expect order("[Tag] unmarked words {recall}").starts_with("the sheet has no bars")
}
