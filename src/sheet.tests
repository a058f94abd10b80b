// Shows each bar in parentheses, with a fill as *, and each mark as it was typed.
pub fn outline(text: Str) -> Text {
  parse(text)
    .map(item => match item {
      :bar(bar) => "({bar.pieces.map(piece_outline).join(" ")})"
      :recall(recall) => recall.written.text
      :mark(mark) => mark.written.text
    })
    .join(" ")
}

fn piece_outline(piece: Piece) -> Text {
  if piece is :word(word) { word } else { "*" }
}

test "only bar lines divide bars" {
  expect outline("| a b | - |\n| c |") == "(a b) (-) (c)"
  expect outline("a|b\nc | d") == "(a) (b c) (d)"
}

test "comments, a byte-order mark and other kinds of space are skipped" {
  expect outline("\u{feff}# a | b\r\n|\ta\u{a0}b |\r\n  # [\r\n") == "(a b)"
}

test "a mark after a bar's words acts at its end, but a fill stays where it is" {
  expect outline("| [3/4] a b [fill] c [Chorus] | [fill] |") == "[3/4] (a b * c) [Chorus] (*)"
}

test "control characters never reach the terminal" {
  expect outline("| a\u{1b}b | [title c\u{b}d]") == "(ab) [title c\u{fffd}d]"
}

test "a mistake is reported with its place" {
  expect parse("| a |\n| é [fill | b [fill] |") fails Problem {
    message: "[fill  (line 2, column 5) has no closing ]",
  }

  expect parse("| a fill] |") fails Problem { message: "fill] (line 1, column 5) has no opening [" }
  expect parse("| a | [3/4] | b |") fails Problem {
    message: "| (line 1, column 13) ends an empty bar. Write - for a bar without words, or remove a bar line",
  }
}

test "a sheet needs bars" {
  expect parse(each("", "unmarked words", "[Verse] |")) fails Problem {
    message: "the sheet has no bars. Divide the words with bar lines, as in | one bar | another |",
  }
}

test "a forgotten bar line between sections doesn't merge two bars" {
  expect parse("[Verse] a | b\n[Chorus] c | d") fails Problem {
    message: "[Chorus] (line 2, column 1) is in the middle of a bar. Put it beside a bar line",
  }
}
