import ./song

fn play(text: Str) -> List<Played> {
  parsed = song.parse(text)
  var player = Player(parsed), bars = List<Played>()
  while player.next_bar(parsed) is some(played) { bars.push(played) }
  bars
}

fn first_word(played: Played) -> Text {
  if played.pieces[0] is :word(word) { word } else { "*" }
}

// The bars in playing order, or else why the sheet is refused.
fn order(text: Str) -> Text {
  play(text).map(first_word).join("") catch problem { problem.message }
}

fn meters_and_tempos(text: Str) -> Text {
  play(text).map(played => "{played.setting.meter}@{played.setting.tempo}").join(" ")
}

test "a repeat is played twice unless it has a count" {
  expect order("| a |: b | c :| d |") == "abcbcd"
  expect order("|: a {each(":|x3", ":| (3x)", "[x3] :|", "| [repeat 3 times]", ":| [3/4] x3")} b |")
    == "aaab"
}

test "repeats can follow each other and nest" {
  expect order("|: a {each(":|:", ":||:", ":| |:", ":|\n|:")} b :|") == "aabb"
  expect order("|: a |: b :| x3 c :|") == "abbbcabbbc"
  expect order("|: |: a :| :| x3 b |") == "aaaaaab"
}

test "with no start sign, a repeat goes back to the start of its section" {
  expect order("a | b :| c") == "ababc"
  expect order("a | [Chorus] b | c | [repeat twice] [Outro] d") == "abcbcd"
  expect order("a | [Chorus] |: b :| c | [repeat twice]") == "abbcbbc"
}

test "a repeat restores the meter and tempo at its start" {
  expect meters_and_tempos("[3/4] |: a | [7/8] [tempo 90] b :| c")
    == "3/4@120 7/8@90 3/4@120 7/8@90 7/8@90"
}

test "repeat signs that don't pair up are refused" {
  expect order("|: a |") == "|: (line 1, column 1) has no :| to close it"
  expect order("|: a :| b :|")
    == ":| (line 1, column 11) needs a |: to show where its repeat starts"
  expect order("|: a | [Tag] b :| c x2")
    == "x2 (line 1, column 21) needs a |: to show where its repeat starts"
  expect order("|: a :| [Tag] x2 b |")
    == "x2 (line 1, column 15) has no bars to repeat. It goes after them"
}
