// Which signs pair up into a repeat, and which are refused.
import server/scenarios
import ./main { run }
import ./outputs { refused }
import ./playing { order }

with scenarios

test "a repeat is played twice unless it has a count" {
  expect order("| a |: b | c :| d |") == "abcbcd"
  expect order("|: a {each(":|x3", ":| (3x)", "[x3] :|", "| [repeat 3 times]", ":| [3/4] x3")} b |")
    == "aaab"
}

test "repeats can follow each other and nest" {
  expect order("|: a {each(":|:", ":||:", ":| |:", ":|\n|:")} b :|") == "aabb"
  expect order("|: a |: b :| x3 c :|") == "abbbcabbbc"
  expect order("|: |: a :| :| x3 b |") == "aaaaaab"
}

test "with no start sign, a repeat goes back to the start of its section" {
  expect order("a | b :| c") == "ababc"
  expect order("a | [Chorus] b | c | [repeat twice] [Outro] d") == "abcbcd"
  expect order("a | [Chorus] |: b :| c | [repeat twice]") == "abbcbbc"
}

test "a single count repeats the section so far, even beside a repeat that has its own start sign" {
  expect order("[Verse]\n| a | x2\n|: b | x2\n[Chorus] |: c :| d | [repeat twice]") == "aabbccdccd"
}

test "a count closes a start sign in an earlier section, if no later :| is left without one" {
  expect order("|: [Verse] a | [Chorus] b | [repeat twice] [Bridge] c | x2") == "ababcc"
}

test "a count means the same wherever it's written among the marks at its :|" {
  others: List<Text> = ["", "[3/4]", "[segno]", "[to coda]", "[fine]", "[D.C.]", "||"]
  written: List<Text> = [others[each(0..others.size)], ":|", others[each(0..others.size)]]
  start = each("|: a | b", "|: a | [1-2.] b", "|: a | [1.] x :| [2.] b")
  charts = List.filled_by(
    written.size + 1,
    at => order(
      "{start} {written[..at].join(" ")} x3 {written[at..].join(" ")} c [D.C.] | [Coda] d"
    ),
  )
  expect charts.all(chart => chart.starts_with("a") and chart == charts[0])
}

test "a count doesn't move a direction out of its ending" {
  expect order("|: a | [1-2.] b [repeat 3 times] [to coda] :| c [D.C. al coda] | [Coda] d")
    == "ababacababd"
}

test "a start sign inside an ending can't have been meant for that ending's repeat" {
  expect order("a | [1.] |: b x2 | c :| [2.] d") == "abbcad"
}

test "repeat signs that don't pair up are refused" {
  expect order("|: a |") == "|: (line 1, column 1) has no :| to close it"
  expect order("|: a :| b :|")
    == ":| (line 1, column 11) needs a |: to show where its repeat starts"
  expect order("|: a | [Tag] b :| c x2")
    == "x2 (line 1, column 21) needs a |: to show where its repeat starts"
  expect order("|: a :| [Tag] x2 b |")
    == "x2 (line 1, column 15) has no bars to repeat. It goes after them"
}

test "a repeat around whole sections plays them all twice, or else blames a count inside it" {
  sections: List<Text> = [
    "[Tag] a |",
    "[Tag] b | x2",
    "[Tag] |: c | [repeat 3 times]",
    "[Tag] |: d :|",
    "[Tag] |: e :|x3 f | (2x)",
    "[Tag] |: g | [1.] h :| [2.] i ||",
  ]
  inside = "{sections[each(0..sections.size)]} {sections[each(0..sections.size)]} [Outro] z"
  played = order("|: {inside} {each(":|", ":|x2")}")
  expect played == order(inside).repeat(2) or played.ends_with("needs its own |: and :|")
}

test "the count that's blamed is the latest to close a start sign before the repeat that lacks one" {
  later = each("d :|", "d | [1.] e x3 | [2.] f :| [3.] g", "d | [1.] |: e x4 | f :| [2.] g")
  expect order("|: a x2 |: b x3 | [Tag] c x2 | [Outro] {later}")
    == "x3 (line 1, column 14) needs its own |: and :|"
}

test "a count on each line of a section is refused" {
  expect run("[Chorus]\n| a | x2\n| b | x2\n")
    == refused(1, "x2 (line 3, column 7) needs a |: to show where its repeat starts")
}

test "a count that may have taken another repeat's start sign is refused" {
  expect run("|: [Verse] a | [Chorus] b | [repeat twice] [Bridge] c :|\n")
    == refused(1, "[repeat twice] (line 1, column 29) needs its own |: and :|")
}
