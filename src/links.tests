// The pass on which a direction acts, and where it lands.
import ./playing { order }

test "of sections with one name, a return picks the last before it, and other jumps the next" {
  expect order("[Tag] a | [Tag] b | c [return to tag] | [Tag] d") == "abcbcd"
  expect order("[Tag] a [go to tag] | b | [Tag] c | [Tag] d") == "acd"
}

test "a direction between two endings belongs to the first" {
  expect order("i |: a | [1.] b :| [D.C.] [2.] c") == "iabiabac"
}

test "a direction inside a repeat acts only on the last pass, or on its ending's last" {
  expect order("|: a [to coda] | b :| c [D.C.] | [Coda] d") == "ababcabad"
  expect order("i |: a {each("[D.C.] :|", ":| [D.C.]")} b") == "iaaiaab"
  expect order("i |: a | [1.] b [D.C.] :| [2.] c") == "iabiabac"
  expect order("i |: a | [1.] b :| [D.C.] c") == "iabaiabac"
}

test "a jump to a repeat's first bar plays it all, and one into its middle joins the last pass" {
  repeat = "|: [Verse] v | [Chorus] c | [1.] a :| [2.] b | [Bridge] d"
  expect order("{repeat} [return to verse]") == "vcavcbdvcavcbd"
  expect order("{repeat} [return to chorus]") == "vcavcbdcbd"
  expect order("|: a | [1.] [segno] b :| [2.] c || d [D.S.]") == "abacdbacd"
}

test "a jump to a repeat's first bar plays it all, even if that bar isn't for the first pass" {
  expect order("|: [2.] b :| [1.] a :|x2 [D.C.]") == "abab"
  expect order("[3.] c | x3 [1.] a :| [2.] b | [D.C.] d :|") == "ababdc"
}

test "a jump to a section inside an ending plays it, even if it has the repeat's first bar" {
  expect order("|: [2.] [Chorus] c :| [1.] [Verse] v :|x2 d [return to chorus]") == "vcdcd"
  expect order("|: [2.] [Chorus] c :| [1.] [Verse] v [go to chorus] :|x2 d") == "vcd"
}

test "a jump within a repeat stays on its pass" {
  expect order("|: v | [Chorus] c | [1.] a [return to chorus] :| [2.] b") == "vcacavcb"
}

test "a return to another ending goes back to a pass that has been played" {
  expect order("|: a | [1,3.] [Tag] b :| [2.] c [return to tag] :| [4.] d") == "abacbacabad"
  expect order("|: a | [2.] b | [Tag] c :| [1.] d [return to tag] :|x2")
    .contains("returns to a place that hasn't come yet")
}

test "a repeat that was left by a jump starts again from its first pass" {
  expect order("i |: a [to coda] :|x3 b [D.C. al coda] | [Coda] c [D.C.]") == "iaaabiaaaciaaabc"
}

test "a direction that leads nowhere is refused" {
  expect order("a | [D.S.]").starts_with("[D.S.] (line 1, column 5) leads to a section or a sign")
  expect order("a | [D.S.] [segno]") == "[segno] (line 1, column 12) has no bars after it"
  expect order("a | [return to tag] [Tag] b").contains("returns to a place that hasn't come yet")
  expect order("a | [D.C. al coda] [Coda] b").contains("doesn't go back over the way out")
}
