import unicode

// Shows each bar in parentheses, with a fill as *, and each mark as it was typed.
fn outline(text: Str) -> Text {
  parse(text).items
    .map(item => match item {
      :bar(bar) => "({bar.pieces.map(piece_outline).join(" ")})"
      :recall(recall) => recall.written.text
      :mark(mark) => mark.written.text
    })
    .join(" ")
}

fn piece_outline(piece: Piece) -> Text {
  if piece is :word(word) { word } else { "*" }
}

test "only bar lines divide bars" {
  expect outline("| a b | - |\n| c |") == "(a b) (-) (c)"
  expect outline("a|b\nc | d") == "(a) (b c) (d)"
}

test "comments, a byte-order mark and other kinds of space are skipped" {
  expect outline("\u{feff}# a | b\r\n|\ta\u{a0}b |\r\n  # [\r\n") == "(a b)"
}

test "an invisible character isn't a bar, and doesn't hide a count" {
  expect outline("| a |\u{200b}\n\u{feff}| b |") == "(a) (b)"
  expect outline("|: a :|x3\u{200b}") == "|: (a) x3"
}

test "a sheet that looks the same is read the same" {
  text = "# a |\n[Verse] |: ab [fill] :|x3\n| c |"
  unseen = each('\u{ad}', '\u{200b}', '\u{200d}', '\u{200e}', '\u{2060}', '\u{fe0f}', '\u{feff}')
  for at in 0..=text.size {
    expect outline("{text.first_bytes(at)}{unseen}{text.last_bytes(text.size - at)}")
      == "[Verse] |: (ab *) x3 (c)"
  }
}

test "a word keeps the invisible characters that shape its letters" {
  word = each(
    "می\u{200c}خوانم",
    "क्\u{200d}ष",
    "ᠭ\u{180b}ᠠ\u{180e}ᠠ",
    "葛\u{e0100}",
    "ᄀ\u{1160}",
    "❤\u{fe0f}",
    "❤\u{fe0f}\u{200d}🔥",
    "1\u{fe0f}\u{20e3}",
    "🏴\u{e0067}\u{e0062}\u{e0077}\u{e006c}\u{e0073}\u{e007f}",
  )
  expect outline("| {word} |") == "({word})"
  expect outline("| {interleaved(word, '\u{200b}')} |") == "({word})"
}

// Puts `c` before, between and after all the characters of `text`.
fn interleaved(text: Str, c: Char) -> Text {
  text.char_list().map(own => "{c}{own}").join("") + "{c}"
}

fn chars_with(property: Str) -> List<Char> {
  ranges = unicode.property_ranges(property) else panic("it's a property")
  var chars = List<Char>()
  for range in ranges.chunks(2) {
    for code in range[0]..=range[1] {
      chars.push(Char.of(u32(code)) else panic("it's a character"))
    }
  }

  chars
}

test "no invisible character changes how a sheet is read, wherever it stands" {
  text = "# é |\n[section Café]: |: שלום – 노래 [fill: ❤] :|×3\n\n| (2×), | [repeat Café]\n"
  shapers = chars_with("Join_Control") + chars_with("Variation_Selector") + ['\u{34f}']
  controls = chars_with("Control").filter(c => not c.is_space())
  anchors: List<Char> = ['\u{fff9}', '\u{fffa}', '\u{fffb}', '\u{fffc}']
  for c in chars_with("Default_Ignorable_Code_Point") + controls + anchors {
    expect (Int(c), outline("| a |\n{c}\n| {c}b |{c}{c}")) == (Int(c), "(a) (b)")
    if not shapers.has(c) {
      expect (Int(c), parse(interleaved(text, c))) == (Int(c), parse(text))
    }
  }
}

test "a braille blank is read just as a space is" {
  text = " # a |\n[section Big Finish] | é b | \n \n[repeat Big Finish x 2] "
  expect parse(text.replace(" ", "\u{2800}")) == parse(text)
}

test "a mark after a bar's words acts at its end, but a fill stays where it is" {
  expect outline("| [3/4] a b [fill] c [Chorus] | [fill] |") == "[3/4] (a b * c) [Chorus] (*)"
}

test "control characters never reach the terminal" {
  expect outline("| a\u{1b}b | [title c\u{b}d]") == "(ab) [title c\u{fffd}d]"
}

test "a mistake is reported with its place" {
  expect parse("| a |\n| é [fill | b [fill] |") fails Problem {
    message: "[fill  (line 2, column 5) has no closing ]",
  }

  expect parse("| a fill] |") fails Problem { message: "fill] (line 1, column 5) has no opening [" }
  expect parse("| a | [3/4] | b |") fails Problem {
    message: "| (line 1, column 13) ends an empty bar. Write - for a bar without words, or remove a bar line",
  }
}

test "a sheet needs bars" {
  expect parse(each("", "unmarked words", "[Verse] |")) fails Problem {
    message: "the sheet has no bars. Divide the words with bar lines, as in | one bar | another |",
  }
}

test "repeat signs needn't have spaces around them" {
  expect outline("|:he said: a:|b::||") == "|: (he said: a) :| (b:) :||"
}

test "a forgotten bar line between sections doesn't merge two bars" {
  expect parse("[Verse] a | b\n[Chorus] c | d") fails Problem {
    message: "[Chorus] (line 2, column 1) is in the middle of a bar. Put it beside a bar line",
  }
}

fn counts_in(text: Str) -> List<Int> {
  parse(text).items.filter_map(item => match item {
    :mark(Mark { meaning: :repeat(times) | :repeat_end(some(times)), .. }) => some(Int(times))
    else => none
  })
}

const count_forms: List<Text> = [
  "x12", "12x", "(x12)", "(12x)", "[x12]", "[12x]", "[x 12]", "[12 x]", "[ x\t12 ]", "[repeat x12]",
  "[repeat 12x]", "[repeat x 12]", "[Repeat: 12 x]", "[repeat x12 times]",
]

test "every form of a count is read with either sign, with or without a :|" {
  for form in count_forms {
    for sign in ["x", "X", "×"] {
      count = form.replace("x", sign)
      expect counts_in("| a | {count} |: b :|{count} |: c {count} :|") == [12, 12, 12]
    }
  }
}

test "an invisible character after a times sign doesn't hide a count" {
  sign = each("×\u{200b}", "×\u{200e}", "×\u{fe0f}")
  for form in count_forms { expect counts_in("| a | {form.replace("x", sign)}") == [12] }
}

test "a times sign that isn't in a count stays as it was typed" {
  words = each("×", "4×4", "× 3", "x 3", "×3×", "×\u{fe0f}")
  expect outline("| {words} |") == "({words})"
  expect parse("[title {words}] a |").items[0] is :mark(mark) and mark.meaning == :title(words)
}

test "a count has both its round brackets or neither, and anything else keeps all its words" {
  count = each("x2", "2x", "X12", "×3", "3×")
  for before in ["", "(", "((", "(oh ", "(oh (", ")"] {
    for after in ["", ")", "))", " yeah)", "), oh", "("] {
      words = "{before}{count}{after}"
      if (before, after) is ("", "") | ("(", ")") | ("(oh ", "") | ("(oh (", ")") {
        expect (words, counts_in("| a {words} |").size) == (words, 1)
      } else if (before, after) is ("" | "(oh ", " yeah)") {
        expect parse("| a {words} |") fails Problem { .. }  // It's a count between a bar's words.
      } else {
        expect outline("| a {words} |") == "(a {words})"
      }
    }
  }
}

test "a colon straight after a section's mark or a recall is skipped, whatever follows it" {
  mark = each("[Verse 1]", "[section Big Finish]", "[Chorus x2]", "[repeat the chorus]")
  for rest in ["", "b |", " b |", " | b |", "\n| b |", " |: b :|", ":|", "[3/4] b |", "x2"] {
    expect outline("a |\n{mark}:{rest}") == outline("a |\n{mark} {rest}")
  }
}

test "any other colon is a word, or part of a repeat sign" {
  sign = each(":|", ":||", ":|:")
  expect outline("a | [Chorus]{sign}") == outline("a | [Chorus] {sign}")
  expect outline("[Chorus] : | [3/4]: | [fill]: | [x2]: |")
    == "[Chorus] (:) [3/4] (:) (* :) [x2] (:)"
}

test "a colon that's skipped still has its column" {
  expect parse("[Verse]: a] |") fails Problem { message: "a] (line 1, column 10) has no opening [" }
}
