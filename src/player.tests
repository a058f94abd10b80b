import ./directions
import ./song

fn play(text: Str) -> List<Played> {
  parsed = song.parse(text)
  plan = directions.follow(parsed)
  var player = Player(plan), bars = List<Played>()
  while player.next_bar() is some(played) { bars.push(played) }
  bars
}

fn first_word(played: Played) -> Text {
  if played.pieces[0] is :word(word) { word } else { "*" }
}

// The bars in playing order, or else why the sheet is refused.
fn order(text: Str) -> Text {
  play(text).map(first_word).join("") catch problem { problem.message }
}

fn meters_and_tempos(text: Str) -> Text {
  play(text).map(played => "{played.setting.meter}@{played.setting.tempo}").join(" ")
}

test "a repeat is played twice unless it has a count" {
  expect order("| a |: b | c :| d |") == "abcbcd"
  expect order("|: a {each(":|x3", ":| (3x)", "[x3] :|", "| [repeat 3 times]", ":| [3/4] x3")} b |")
    == "aaab"
}

test "a count can have a times sign" {
  expect order("| a | b | ×3") == "ababab"
  expect order("[Verse] | a | b | ×3\n[Chorus] | c | (2×)\n[Outro] | d | [x 2]\n") == "abababccdd"
}

test "repeats can follow each other and nest" {
  expect order("|: a {each(":|:", ":||:", ":| |:", ":|\n|:")} b :|") == "aabb"
  expect order("|: a |: b :| x3 c :|") == "abbbcabbbc"
  expect order("|: |: a :| :| x3 b |") == "aaaaaab"
}

test "with no start sign, a repeat goes back to the start of its section" {
  expect order("a | b :| c") == "ababc"
  expect order("a | [Chorus] b | c | [repeat twice] [Outro] d") == "abcbcd"
  expect order("a | [Chorus] |: b :| c | [repeat twice]") == "abbcbbc"
}

test "a single count repeats the section so far, even beside a repeat that has its own start sign" {
  expect order("[Verse]\n| a | x2\n|: b | x2\n[Chorus] |: c :| d | [repeat twice]") == "aabbccdccd"
}

test "a count closes a start sign in an earlier section, if no later :| is left without one" {
  expect order("|: [Verse] a | [Chorus] b | [repeat twice] [Bridge] c | x2") == "ababcc"
}

test "a repeat restores the meter and tempo at its start" {
  expect meters_and_tempos("[3/4] |: a | [7/8] [tempo 90] b :| c")
    == "3/4@120 7/8@90 3/4@120 7/8@90 7/8@90"
}

test "repeat signs that don't pair up are refused" {
  expect order("|: a |") == "|: (line 1, column 1) has no :| to close it"
  expect order("|: a :| b :|")
    == ":| (line 1, column 11) needs a |: to show where its repeat starts"
  expect order("|: a | [Tag] b :| c x2")
    == "x2 (line 1, column 21) needs a |: to show where its repeat starts"
  expect order("|: a :| [Tag] x2 b |")
    == "x2 (line 1, column 15) has no bars to repeat. It goes after them"
}

test "each ending is played on its own pass" {
  expect order("|: a | [1.] b :| [2.] c || d") == "abacd"
  expect order("|: a | [1-3.] b :| [4.] | c |") == "abababac"
  expect order("|: a | [1,3.] b :| [2.] c :| [4.] d |") == "abacabad"
  expect order("i | [Verse] a | [1.] b :| [2.] c") == "iabac"
}

test "if every ending goes back, a last pass has none, unless the count says otherwise" {
  expect order("|: a | [1.] b :| c") == "abac"
  expect order("|: a | [1.] b :| [2.] c :| d") == "abacad"
  expect order("|: a | [1,3.] b :| [2,4.] c :|x4 d") == "abacabacd"
}

test "the last ending stops at a double bar, a section or a repeat" {
  expect order("|: a | [1.] b :| [2.] c {each("|| |:", "| [Tag]", "|:")} d | [1.] e :| [2.] f")
    == "abacdedf"
  expect order("|: |: a | [1.] b :| [2.] c || :| d") == "abacabacd"
  expect order("|: |: a | [1.] b :| [2.] c | [1.] d :| [2.] e") == "abacdabace"
}

test "an ending can hold sections and repeats" {
  expect order("|: a | [1.] b :| [2.] c | [Bridge] |: d :| e :| [Outro] [3.] f") == "abacddeaf"
  expect order("|: a | [1.] |: b | [1.] c :| [2.] d || :| [2.] |: e :|") == "abcbdaee"
}

test "a last ending inside another stops both, except at a double bar" {
  nested = "|: a | [1.] b :| [2.] |: c | [1.] d :| [2.] e"
  expect order(nested) == "abacdce"
  expect order("{nested} {each("| [Chorus]", "|:")} f :|") == "abacdceff"
  expect order("|: {nested} | [1.] f :| [2.] g") == "abacdcefabacdceg"
  expect order("{nested} || f :|") == "abacdcefa"
}

test "an outer repeat's endings can come straight after an inner one's" {
  expect order("|: |: a | [1.] b :| [1.] c :| [2.] d") == "abacabad"
  expect order("|: |: a | [1,3.] b :| [2,4.] c :|x4 [1.] d :| [2.] e") == "abacabacdabacabace"
}

test "after a double bar, an inner repeat doesn't take the outer one's next ending" {
  expect order("|: a | [1.] b :| [2.] |: c | [1.] d :| [2.] e || :| [3.] f") == "abacdceaf"
  expect order("|: a | [1,2.] |: b | [1.] c :| [2.] d || :| [3.] e") == "abcbdabcbdae"

  // The outer repeat's next pass is 2, so this [3.] stays the inner one's.
  expect order("|: a | [1.] |: b | [1.] c :| [2.] d || e :| [3.] f || :| [2.] g") == "abcbdebfag"
}

test "an ending doesn't stop early if its repeat's count says that more passes follow" {
  expect order("|: a | [1.] b :|x3 [2.] c | [Bridge] d :| e") == "abacdae"
  expect order("|: a | [1.] b :|x3 [2.] c |: d | [1.] e :| [2.] f || :| [3.] g") == "abacdedfag"
}

test "an ending that has to go back doesn't stop at a section or a repeat" {
  expect order("|: a | [1,3.] b :| [2,4.] c | [Bridge] d :|x4") == "abacdabacd"
  expect order("|: a | [1,3.] b :| [2.] c |: d | [1.] e :| [2.] f :|x2 :| [4.] g") == "abacdedfabag"
}

// Sets of endings, in and out of order, with the last one left to run on.
const ending_orders: List<Text> = [
  "[1.] p :| [2.] q",
  "[1.] p :| [2.] q :| [3.] r",
  "[2.] q :| [1.] p :| [3.] r",
  "[1,2.] p :| [3.] r :| [4.] s",
  "[3.] r :| [1,2.] p :| [4.] s",
  "[4.] s :| [2.] q :| [1,3.] p :| [5.] t",
  "[5.] t :| [1-4.] p :| [6.] u",
]

test "two repeats in a row each play as they do alone, whatever the order of their endings" {
  first = "|: a | {ending_orders[each(0..ending_orders.size)]} {each("||", "|")}"
  starts: List<Text> = [
    "|: b |",
    "|:",
    "|: b |: c :|",
    "|: b | [Tag] c |",
    "[Tag] b |",
    "[Tag] |: b :|x3 |: c |",
    "[Tag] b :| [Coda] |: c |",
    "[Tag] b x2 | [Tag x2] [Coda] c |",
  ]
  for start in starts {
    for endings in ending_orders {
      second = "{start} {endings} ||"
      both = "{first}\n{second}"
      expect (both, order(both)) == (both, bars_of(first) + bars_of(second))
    }
  }
}

fn bars_of(text: Str) -> Text { play(text).map(first_word).join("") }

test "a repeat's endings play as they do alone, whatever the order of those around them" {
  inner = "|: a | [1.] b :| [2.] c ||"
  outer = ending_orders[each(0..ending_orders.size)]
  expect order("|: {inner} {outer}") == bars_of("|: i | {outer}").replace("i", "abac")
  expect order("|: {inner} |: d | {outer} || :|") == "abac{bars_of("|: d | {outer}")}".repeat(2)
}

test "a :| in a later section repeats that section, whatever repeat follows" {
  second = "|: e | {ending_orders[each(0..ending_orders.size)]}"
  expect order("|: a | [1.] b :| [2.] c | [Tag] d :| {second}") == "abacdd{bars_of(second)}"
}

test "a repeat whose first ending isn't for pass 1 can still be in a middle ending" {
  nested = "|: a | [1.] b :| [2.] c |: d | [3.] e :| [1,2.] f :| [4.] g ||"
  expect order("{nested} :| [3.] h") == "abacdfdfdedgah"
}

test "an ending that's left open before the next is still the one that's blamed" {
  expect order("|: a | [1.] b :| [2.] c | {each("", "[Tag] x |", "|: x :|")} [3.] d")
    == "[2.] (line 1, column 18) needs a :| at its end"
}

test "endings that don't fit together are refused" {
  expect order("|: a | [1.] b | [2.] c") == "[1.] (line 1, column 8) needs a :| at its end"
  expect order("|: a | [1.] b") == "[1.] (line 1, column 8) needs a :| at its end"
  expect order("|: a | [1,3.] b :| [2.] c") == "[2.] (line 1, column 20) needs a :| at its end"
  expect order("|: a | [1.] b :| [1.] c")
    == "[1.] (line 1, column 18) is a second ending for pass 1"
  expect order("|: a | [1.] b :| [3.] c")
    == "[3.] (line 1, column 18) leaves pass 2 without an ending"
  expect order("|: a [1.] :| [2.] c")
    == "[1.] (line 1, column 6) has no bars. It goes just after a bar line"
  expect order("|: a | [1.] b :|x3 [2.] c").ends_with("for 2 passes, but the repeat's count is 3")
  expect order("|: a | [1.] b :|x3 [2.] c :|x2").ends_with("but an earlier ending has 3")
  expect order("|: a | [1.] b :| [2.] c x2").contains("is inside a last ending")
  expect order("|: a | [1-{Int.max_value()}.] b :|").ends_with("has too many passes to count")
}

test "a return is taken once" {
  expect order("a | [Chorus] b | [Bridge] c [return to the chorus] | d") == "abcbcd"
  expect order("a | b | {each("[D.C.]", "[da capo]", "[return to the top]")} c") == "ababc"
  expect order("a | [segno] b | [D.S.] c") == "abbc"
}

test "a way out waits for the return" {
  expect order("a [fine] | b {each("[D.C.]", "[D.C. al Fine]", "[go to top]")}") == "aba"
  expect order("a | [segno] b [to coda] | c [D.S. al Coda] | [Coda] d") == "abcbd"
  expect order("a [to the outro] | b [D.C.] | [Outro] c [fine]") == "abac"
}

test "of several returns, a way out waits for the one that names it, or else the last" {
  expect order("a [to coda] | b [D.C.] | c [D.C.] | [Coda] d") == "ababcad"
  expect order("a [to coda] | b [D.C. al coda] | c [D.C.] | [Coda] d") == "abad"
  expect order("a [to coda] | b [D.C.] | [Coda] c [D.C.]") == "abacabc"
  expect order(
    "a [to coda] | b [to coda 2] | c [D.C. al coda] | [Coda] d [D.C. al coda 2] | [Coda 2] e"
  ) == "abcadabe"
}

test "a way out waits for any return that names it, and for none that names another" {
  expect order("a [to coda] | b [D.C. al coda] | c [D.C. al coda] | [Coda] d") == "abad"
  expect order("a [to coda] | b [fine] | c [D.C.] | d [D.C. al fine] | [Coda] e") == "abcae"
}

test "a way out is still taken if another jump back comes between it and its return" {
  expect order("[Intro] i [to verse] | j [go to intro] | [Verse] v [fine] | w [D.C. al fine]")
    == "ijivwijiv"
  expect order(
    "i [go to verse] | [Solo] s [return to solo] | [Verse] v [fine] | w [return to solo al fine]"
  ) == "ivwssv"
}

test "a song that reaches its coda by way of another jump back isn't called a loop" {
  expect order(
    "i [go to solo] | [Verse] v [to coda] | w [D.C. al coda] | [Solo] s [go to verse] | [Coda] c"
  ) == "isvwisvc"
}

test "a direction between two endings belongs to the first" {
  expect order("i |: a | [1.] b :| [D.C.] [2.] c") == "iabiabac"
}

test "of sections with one name, a return picks the last before it, and other jumps the next" {
  expect order("[Tag] a | [Tag] b | c [return to tag] | [Tag] d") == "abcbcd"
  expect order("[Tag] a [go to tag] | b | [Tag] c | [Tag] d") == "acd"
}

test "a direction inside a repeat acts only on the last pass, or on its ending's last" {
  expect order("|: a [to coda] | b :| c [D.C.] | [Coda] d") == "ababcabad"
  expect order("i |: a {each("[D.C.] :|", ":| [D.C.]")} b") == "iaaiaab"
  expect order("i |: a | [1.] b [D.C.] :| [2.] c") == "iabiabac"
  expect order("i |: a | [1.] b :| [D.C.] c") == "iabaiabac"
}

test "a count doesn't move a direction out of its ending" {
  expect order("|: a | [1-2.] b [repeat 3 times] [to coda] :| c [D.C. al coda] | [Coda] d")
    == "ababacababd"
}

test "a count means the same wherever it's written among the marks at its :|" {
  others: List<Text> = ["", "[3/4]", "[segno]", "[to coda]", "[fine]", "[D.C.]", "||"]
  written: List<Text> = [others[each(0..others.size)], ":|", others[each(0..others.size)]]
  start = each("|: a | b", "|: a | [1-2.] b", "|: a | [1.] x :| [2.] b")
  charts = List.filled_by(
    written.size + 1,
    at => order(
      "{start} {written[..at].join(" ")} x3 {written[at..].join(" ")} c [D.C.] | [Coda] d"
    ),
  )
  expect charts.all(chart => chart.starts_with("a") and chart == charts[0])
}

test "a jump to a repeat's first bar plays it all, and one into its middle joins the last pass" {
  repeat = "|: [Verse] v | [Chorus] c | [1.] a :| [2.] b | [Bridge] d"
  expect order("{repeat} [return to verse]") == "vcavcbdvcavcbd"
  expect order("{repeat} [return to chorus]") == "vcavcbdcbd"
  expect order("|: a | [1.] [segno] b :| [2.] c || d [D.S.]") == "abacdbacd"
}

test "a jump to a repeat's first bar plays it all, even if that bar isn't for the first pass" {
  expect order("|: [2.] b :| [1.] a :|x2 [D.C.]") == "abab"
  expect order("[3.] c | x3 [1.] a :| [2.] b | [D.C.] d :|") == "ababdc"
}

test "a jump to a section inside an ending plays it, even if it has the repeat's first bar" {
  expect order("|: [2.] [Chorus] c :| [1.] [Verse] v :|x2 d [return to chorus]") == "vcdcd"
  expect order("|: [2.] [Chorus] c :| [1.] [Verse] v [go to chorus] :|x2 d") == "vcd"
}

test "a jump within a repeat stays on its pass" {
  expect order("|: v | [Chorus] c | [1.] a [return to chorus] :| [2.] b") == "vcacavcb"
}

test "a return to another ending goes back to a pass that has been played" {
  expect order("|: a | [1,3.] [Tag] b :| [2.] c [return to tag] :| [4.] d") == "abacbacabad"
  expect order("|: a | [2.] b | [Tag] c :| [1.] d [return to tag] :|x2")
    .contains("returns to a place that hasn't come yet")
}

test "a repeat that was left by a jump starts again from its first pass" {
  expect order("i |: a [to coda] :|x3 b [D.C. al coda] | [Coda] c [D.C.]") == "iaaabiaaaciaaabc"
}

test "a jump restores the meter and tempo that are written at its destination" {
  expect meters_and_tempos(
    "[6/8] i | [Chorus] a [to coda] | [5/4] [tempo 80] b [return to chorus] | [Coda] c"
  ) == "6/8@120 6/8@120 5/4@80 6/8@120 5/4@80"
}

test "a direction that leads nowhere is refused" {
  expect order("a | [D.S.]").starts_with("[D.S.] (line 1, column 5) leads to a section or a sign")
  expect order("a | [D.S.] [segno]") == "[segno] (line 1, column 12) has no bars after it"
  expect order("a | [return to tag] [Tag] b").contains("returns to a place that hasn't come yet")
  expect order("a | [D.C. al coda] [Coda] b").contains("doesn't go back over the way out")
}

// A bar that begins an ending has that ending's passes as its word.
table Scrap    | text: Str {
  bar          | "a |"
  start        | "|: a |"
  end          | "a :|"
  count        | "x3"
  double       | "a ||"
  section      | "[Verse] a |"
  first        | "[1.] 1 :|"
  pair         | "[1.] 1 :| [2.] 2 |"
  odd_and_even | "[1,3.] 13 :| [2.] 2 :|"
  third        | "[3.] 3 |"
  da_capo      | "[D.C.]"
  return_to    | "[return to verse]"
}

test "any jumble of signs is refused, or else loses no bar and plays no ending out of turn" (
  scraps: [Scrap?; 7],
) {
  text = scraps.filter_map(scrap => scrap?.text).join("\n")
  bars = play(text) catch _ { return }
  expect Set.of(bars.map(played => played.turn.place.at)).size
    == song.parse(text).items.count(item => item is :bar(_))
  for played in bars {
    if first_word(played) != "a" {
      expect first_word(played).contains("{played.turn.place.passes[0].number}")
    }
  }
}

// A line of a sheet, whose signs are all meant for that line.
data SignedLine { starts_section: Bool, signs: Signs? }

data Signs { has_start_sign: Bool, has_endings: Bool, close: Close }

table Close | text: Str | has_end_sign: Bool | has_count: Bool {
  end_sign  | ":|"      | true               | false
  count     | "x2 |"    | false              | true
  both      | ":|x2"    | true               | true
}

fn all_signed_lines() -> List<SignedLine> {
  var choices: List<Signs?> = [none]
  for has_start_sign in [false, true] {
    for has_endings in [false, true] {
      for close in Close.all { choices.push(Signs { has_start_sign, has_endings, close }) }
    }
  }

  [false, true].flat_map(starts_section => choices.map(signs => SignedLine {
    starts_section,
    signs,
  }))
}

fn SignedLine.typed(self, number: Int) -> Text {
  section = if @starts_section { "[Tag] " } else { "" }
  signs = @signs else return "{section}{number} |"
  start = if signs.has_start_sign { "|: " } else { "" }
  if signs.has_endings {
    "{section}{start}{number} | [1.] a {signs.close.text} [2.] b ||"
  } else {
    "{section}{start}{number} {signs.close.text}"
  }
}

fn SignedLine.place_of(self, mark: Str, number: Int) -> Text {
  "{mark} (line {number}, column {@typed(number).cut_text(mark).0.size + 1})"
}

// What `order` should give, by the rules in README.md and NOTES.md.
fn expected_order(lines: [SignedLine]) -> Text {
  var above = "", section = "", repeats_in_section = List<Signs>()
  var closing_count: Text? = none
  for index, line in lines {
    number = index + 1
    if line.starts_section {
      above += replace(edit section, "")
      repeats_in_section.clear()
    }

    signs = line.signs else {
      section += "{number}"
      continue
    }

    if not signs.has_start_sign and not repeats_in_section.is_empty() {
      first_mark = if signs.has_endings {
        "[1.]"
      } else if signs.close.has_count {
        "x2"
      } else {
        ":|"
      }

      if first_mark != "x2"
          or repeats_in_section.any(other => other.close.has_count and not other.has_start_sign) {
        return "{line.place_of(first_mark, number)} needs a |: to show where its repeat starts"
      }
    }

    if signs.close.has_end_sign and not signs.has_start_sign and closing_count is some(count) {
      return "{count} needs its own |: and :|"
    }

    if signs.has_start_sign and not signs.close.has_end_sign and not signs.has_endings {
      closing_count = line.place_of("x2", number)
    }

    body = if signs.has_start_sign { "{number}" } else { "{replace(edit section, "")}{number}" }
    section += if signs.has_endings { "{body}a{body}b" } else { "{body}{body}" }
    repeats_in_section.push(signs)
  }

  above + section
}

test "any three lines with their own signs are played as marked, or refused at the mark in doubt" {
  set_time_limit(120s)
  all = all_signed_lines()
  first = all[each(0..all.size)]
  for second in all {
    for third in all {
      text = "{first.typed(1)}\n{second.typed(2)}\n{third.typed(3)}"
      expect (text, order(text)) == (text, expected_order([first, second, third]))
    }
  }
}

test "a repeat around whole sections plays them all twice, or else blames a count inside it" {
  sections: List<Text> = [
    "[Tag] a |",
    "[Tag] b | x2",
    "[Tag] |: c | [repeat 3 times]",
    "[Tag] |: d :|",
    "[Tag] |: e :|x3 f | (2x)",
    "[Tag] |: g | [1.] h :| [2.] i ||",
  ]
  inside = "{sections[each(0..sections.size)]} {sections[each(0..sections.size)]} [Outro] z"
  played = order("|: {inside} {each(":|", ":|x2")}")
  expect played == order(inside).repeat(2) or played.ends_with("needs its own |: and :|")
}

test "the count that's blamed is the latest to close a start sign before the repeat that lacks one" {
  later = each("d :|", "d | [1.] e x3 | [2.] f :| [3.] g", "d | [1.] |: e x4 | f :| [2.] g")
  expect order("|: a x2 |: b x3 | [Tag] c x2 | [Outro] {later}")
    == "x3 (line 1, column 14) needs its own |: and :|"
}

test "a start sign inside an ending can't have been meant for that ending's repeat" {
  expect order("a | [1.] |: b x2 | c :| [2.] d") == "abbcad"
}

test "a section with no bars plays the last one of its name that has some" {
  expect order("[Chorus] a | [fill] | [Verse] b | [chorus] [Outro] c | [Verse] [Chorus]")
    == "a*ba*cba*"
  expect order("[Tag] a | [Tag] [Tag] b | [Tag] [Tag] [Tag] c") == "aabbbc"
  expect order("[section The End] a | [section END]") == "aa"
}

test "a recall needs a section above it" {
  recall = each(
    "[Verse]",
    "[Verse x2]",
    "[repeat verse]",
    "[repeat the top]",
    "[Verse twice]",
    "[repeat verse 3 times]",
  )
  expect order("[Verse 1] a | {recall} [Verse] b")
    == "{recall} (line 1, column 15) names no section that has bars written above it"
}

test "a recall plays a repeat that holds only its section's bars, wherever the signs stand" {
  expect order(
    "{each("[Tag] |: a :| [Verse]", "|: [Tag] a :| [Verse]", "|: [Tag] a [Verse] :|")} b | [Tag]"
  ) == "aabaa"
  expect order("|: i :| [Tag] |: |: a :| [1.] b :| [2.] c | [Tag]") == "iiaabaacaabaac"
  expect order("[Tag] |: [2.] b :| [1.] a :|x2 [Tag]") == "abab"
}

test "a recall ignores a repeat that holds anything else" {
  expect order("|: [Verse] a | [Chorus] |: b :| :| c | [Chorus] [Verse]") == "abbabbcbbca"
  expect order("[Tag] |: a [Tag] :|") == "aaaa"
  expect order("|: [Verse] a | [1.] [Tag] b | c :| [2.] [Coda] d | [Coda] [Tag] [Verse]")
    == "abcaddbca"
}

test "a recall is refused if another repeat's ending holds just some of its bars" {
  above = each(
    "|: a | [Tag] b | [1.] c :| [2.] d |",
    "[Tag] a | [1.] b :| [2.] [Verse] c |",
    "|: a | [1.] [Tag] b :| [2.] c |",
    "|: a | [1.] [Tag] b :| c [fine] |",
  )
  expect order("{above}\n[Tag]")
    == "[Tag] (line 2, column 1) recalls a section that's partly in an ending of a longer repeat. Write it out"
}

test "a recall can be in a repeat or an ending, whose signs don't pair with its section's" {
  expect order("[Tag] a | x2 [Tag] {each("x2", ":|")}") == "aaaaaa"
  expect order("[Tag] a | [1.] b :| [2.] c || |: [Verse] d |\n[1.] [Tag] :| [2.] [Tag]")
    == "abacdabacdabac"
  expect order("[Tag] a | [Tag] |: [Verse] b :|") == "aabb"
}

test "a recall plays straight through its section's directions and segno" {
  expect order("[Tag] a | [segno] b [D.S.] | c | [Tag] [Verse] d") == "abbcabcd"
  expect order("[Tag] a | [segno] b | [Tag] [Verse] c [D.S.]") == "ababcbabc"
}

test "a jump can lead to a recall, and a direction after one waits for all its bars" {
  above = "[Tag] a | b | [Verse] c |"
  expect order("{above} {each("[Tag] [return to tag]", "[segno] [Tag] [D.S.]")}") == "abcabab"
  expect order("{above} [Tag] [segno] [Coda] d [D.S.]") == "abcabdd"
  expect order("{above} [go to tag] d | [Tag] [fine] [Coda] e") == "abcab"
}

test "a recall has its section's meters and tempos, and changes none for the bars below" {
  expect meters_and_tempos(
    "[3/4] [Tag] a | [tempo 90] b | [Verse] [6/8] c | [tempo 60] [Tag] [5/4] [Coda] d"
  ) == "3/4@120 3/4@90 6/8@90 3/4@120 3/4@90 5/4@60"
  expect meters_and_tempos("[Tag] [3/4] a | [Verse] [6/8] b | [Tag] [Coda] c")
    == "3/4@120 6/8@120 3/4@120 6/8@120"
}

test "bar lines around a recall make no empty bar" {
  recall = each("| [Tag] | [Coda]", "| [Tag] [Coda] |", "| [3/4] [Tag] [segno] || [Coda]")
  expect order("[Tag] a {recall} b | [Tag] |") == "aaba"
  expect order("[Tag] a | [Tag] :|") == "aaa"
}

test "a blank that holds no recall is still an empty bar" {
  start = each("| [Tag] |", "| [Tag] | |", "[Tag] | |", "b [Tag] | |", "| [Tag] | [Coda] |")
  expect order("[Tag] a |\n{start}\n[3/4] c |")
    .starts_with("| (line 2, column {start.size}) ends an empty bar")
}

test "a recall can name any section, and end in a count" {
  expect order("[Chorus] a | {each("[repeat the chorus]", "[Repeat: CHORUS]")} |") == "aa"
  count = each("x3", "3X", "×3", "3×", "×\u{fe0f}3", "x 3", "X  3", "×\u{fe0f} 3", "3 Times")
  for start in ["verse 2", "repeat the Verse 2"] {
    expect order("[Verse 2] a | [{start} {count}] |") == "aaaa"
  }

  for start in ["repeat", "section"] {
    expect order("[section Good Times] a | [{start} good times {count}] [repeat good times]")
      == "aaaaa"
  }
}

test "a number that a count needs isn't part of the section's name" {
  above = "[Verse] a | [Verse 2] b |"
  expect order("{above} {each("[Verse 2 times]", "[Verse x 2]", "[Verse TWICE]")}") == "abaa"
  expect order("{above} {each("[Verse 2 2 times]", "[Verse 2 x 2]", "[Verse 2 twice]")}") == "abbb"
  mark = each("[Verse 2 x]", "[Verse 2 2]", "[Verse times]")
  expect order("{above} {mark}").starts_with("{mark} (line 1, column 27) isn't a known mark")
}

test "a recall's count repeats just the recall, and pairs with no other sign" {
  expect order("[Tag] a |: [Verse] b | [Tag x2] {each(":|", "x2", ":|x2")}") == "abaabaa"
  expect order("[Tag] a :| [Tag x2] x3") == "aaaaaaaaaaaaaa"
  expect order("[Tag] a |: [Verse] b | [1.] [Tag x3] :| [2.] [Tag x2] [Coda] c") == "abaaabaac"
}

test "bars after a mark that can only be a recall need a section's name" {
  recall = each("[Tag x2]", "[repeat tag]", "[repeat tag x2]", "[Tag twice]", "[Tag x 2]")
  expect order("[Tag] a | {recall} [3/4] | b")
    == "{recall} (line 1, column 11) is followed by bars that need a section's name"
}

test "a count that can't be read is reported as one" {
  mark = each(
    "[repeat once]",
    "[repeat 1]",
    "[repeat x0]",
    "[repeat three times]",
    "[Tag x1]",
    "[Tag x 1]",
    "[Tag 1 times]",
    "[repeat 1 times]",
    "[repeat tag three times]",
    "[repeat tag x99999999999999999999]",
  )
  expect order("[Tag] a | {mark} b")
    == "{mark} (line 1, column 11) needs the number of plays in all, from 2 up, as in [repeat twice] or x3"
}

test "a name that looks like a count is read as it always was" {
  expect order("[Tag] a | [section Tag x2] b | [repeat tag x2] [Tag x3]") == "abbaaa"
  expect order("[section 3] a | [Tag] b | [repeat 3] [repeat the 3]") == "abbba"
}

test "a section's whole name is tried before a count in words" {
  name = each("Tag twice", "Tag 2 times", "Tag x 2")
  expect order("[Tag] a | [section {name}] b | [repeat {name}] [{name}] [repeat {name} twice]")
    == "abbbbb"
}

test "a recall on a sheet with no bars is refused with its place" {
  recall = each("[Tag x2]", "[repeat tag]")
  expect order(recall)
    == "{recall} (line 1, column 1) names no section that has bars written above it"
  expect order("[Tag] unmarked words {recall}").starts_with("the sheet has no bars")
}
