import server/scenarios
import ./main { run }
import ./marks { Mark, Problem }
import ./outputs { printed, read_as_words }
import ./playing { order }
import ./sheet { outline }

with scenarios

fn counts_in(text: Str) -> List<Int> {
  sheet.parse(text).filter_map(item => match item {
    :mark(Mark { meaning: :repeat(times) | :repeat_end(some(times)), .. }) => some(Int(times))
    else => none
  })
}

const count_forms: List<Text> = [
  "x12", "12x", "(x12)", "(12x)", "[x12]", "[12x]", "[x 12]", "[12 x]", "[ x\t12 ]", "[repeat x12]",
  "[repeat 12x]", "[repeat x 12]", "[Repeat: 12 x]", "[repeat x12 times]",
]

test "every form of a count is read with either sign, with or without a :|" {
  for form in count_forms {
    for sign in ["x", "X", "×"] {
      count = form.replace("x", sign)
      expect counts_in("| a | {count} |: b :|{count} |: c {count} :|") == [12, 12, 12]
    }
  }
}

test "an invisible character after a times sign doesn't hide a count" {
  sign = each("×\u{200b}", "×\u{200e}", "×\u{fe0f}")
  for form in count_forms { expect counts_in("| a | {form.replace("x", sign)}") == [12] }
}

test "a times sign that isn't in a count stays as it was typed" {
  words = each("×", "4×4", "× 3", "x 3", "×3×", "×\u{fe0f}")
  expect outline("| {words} |") == "({words})"
  expect sheet.parse("[title {words}] a |")[0] is :mark(mark) and mark.meaning == :title(words)
}

test "a count has both its round brackets or neither, and anything else keeps all its words" {
  count = each("x2", "2x", "X12", "×3", "3×")
  for before in ["", "(", "((", "(oh ", "(oh (", ")"] {
    for after in ["", ")", "))", " yeah)", "), oh", "("] {
      words = "{before}{count}{after}"
      if (before, after) is ("", "") | ("(", ")") | ("(oh ", "") | ("(oh (", ")") {
        expect (words, counts_in("| a {words} |").size) == (words, 1)
      } else if (before, after) is ("" | "(oh ", " yeah)") {
        // It's a count between a bar's words.
        expect sheet.parse("| a {words} |") fails Problem { .. }
      } else {
        expect outline("| a {words} |") == "(a {words})"
      }
    }
  }
}

test "a count can have a times sign" {
  expect order("| a | b | ×3") == "ababab"
  expect order("[Verse] | a | b | ×3\n[Chorus] | c | (2×)\n[Outro] | d | [x 2]\n") == "abababccdd"
}

test "a count that ends a phrase in round brackets is a word" {
  input = """
    [Chorus] | home |
    [Verse] | a | b (oh yeah x2) |
    (Chorus x2)
    """
  chart = """
    Bar    Time  Meter  Tempo  Pass  Words

    Chorus
      1  0:00.0    4/4    120        home

    Verse
      2  0:02.0    4/4    120        a
      3  0:04.0    4/4    120        b (oh yeah x2)
      4  0:06.0    4/4    120        (Chorus x2)

    Total: 4 bars, 16 beats, 0:08.0
    """
  expect run(input) == printed(chart, read_as_words("(Chorus x2)", 3, 1))
}

test "a count needs both round brackets, or neither" {
  input = """
    [Verse] | a (oh yeah) (x2)
    [Chorus] | b (2x the | fun ×3) | [fill] |
    """
  chart = """
    Bar    Time  Meter  Tempo    Pass  Words

    Verse
      1  0:00.0    4/4    120  1 of 2  a (oh yeah)
      2  0:02.0    4/4    120  2 of 2  a (oh yeah)

    Chorus
      3  0:04.0    4/4    120          b (2x the
      4  0:06.0    4/4    120          fun ×3)
      5  0:08.0    4/4    120          [FILL]
                                         * fill after "b (2x the fun ×3)"

    Total: 5 bars, 20 beats, 0:10.0
    """
  expect run(input) == printed(chart)
}
