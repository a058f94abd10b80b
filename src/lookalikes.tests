// All that's taken from a sheet's text.
pub fn items_and_lyrics(text: Str) -> (List<Item>, List<Lyric>) {
  var lyrics = List<Lyric>()
  items = sheet.parse(text, (line, tokens) => lyrics.append(lyrics_in(line, tokens)))
  (items, lyrics)
}

fn find_in(text: Str) -> List<Written> {
  (items, lyrics) = items_and_lyrics(text)
  find(lyrics, items)
}

fn found_in(text: Str) -> List<Text> { find_in(text).map(written => "{written}") }

test "a count gets a warning only if it's read as words, though the words before one may" {
  expect found_in("| (oh (x2) | b (×3) |") == []
  expect found_in("| a | (repeat x2)") == ["(repeat x2) (line 1, column 7)"]
  expect found_in("| Chorus {each("x2", "(x2)")}") == ["Chorus (line 1, column 3)"]
  expect found_in("| Chorus x2)") == []
  expect found_in("| a(x2) (2×), | x3:")
    == ["(x2) (line 1, column 4)", "(2×) (line 1, column 9)", "x3: (line 1, column 17)"]
}

test "a recall with a count gets a warning if its section is anywhere on the sheet" {
  words = each(
    "(Chorus x2)",
    "(repeat the chorus 3×)",
    "Chorus x2:",
    "(Chorus x 2)",
    "(Chorus twice)",
    "(repeat chorus 3 times)",
  )
  expect found_in("| {words} | [Chorus] a |") == ["{words} (line 1, column 3)"]
  expect found_in("| {words} | [Verse] Verse x1: |") == []
}

test "a fill doesn't divide a bar's words" {
  expect found_in("| fill [fill] my cup | repeat [fill] twice |")
    == ["repeat [fill] twice (line 1, column 24)"]
}

test "a direction can name a section that has round brackets" {
  expect found_in("| a (go to End (solo)) | [section End (solo)] b |")
    == ["(go to End (solo)) (line 1, column 5)", "(solo) (line 1, column 16)"]
}

test "a D.C. or a D.S. gets a warning whatever way out it names" {
  words = each("D.S. al coda)", "(D.C. al fine (very (very) slowly))")
  expect found_in("| {words} |") == ["{words} (line 1, column 3)"]
}

test "a warning has no control characters" {
  expect found_in("| D.C.\tal \u{b}\u{1b}c |") == ["D.C. al \u{fffd}c (line 1, column 3)"]
}

table Scrap | text: Str {
  open      | "("
  close     | ")"
  space     | " "
  bar_line  | " | a |"
  word      | "repeat"
  count     | "×\u{200b}2"
  fill      | "[fill]"
}

test "no jumble of brackets and other characters gets two warnings for one place" (
  scraps: [Scrap?; 10],
  other: Char,
) {
  text = scraps.map(scrap => if scrap is some(one) { "{one.text}" } else { "{other}" }).join("")
  found = find_in("a | {text}") catch _ { return }
  places = found.map(written => (written.line, written.column))
  expect places.is_sorted() and Set.of(places).size == places.size
}
