import server/scenarios
import ./lookalikes { items_and_lyrics }
import ./main { run, run_with }
import ./outputs { printed, read_as_words }
import ./sheet { outline }

with scenarios

test "an invisible character isn't a bar, and doesn't hide a count" {
  expect outline("| a |\u{200b}\n\u{feff}| b |") == "(a) (b)"
  expect outline("|: a :|x3\u{200b}") == "|: (a) x3"
}

test "a sheet that looks the same is read the same" {
  text = "# a |\n[Verse] |: ab [fill] :|x3\n| c |"
  unseen = each('\u{ad}', '\u{200b}', '\u{200d}', '\u{200e}', '\u{2060}', '\u{fe0f}', '\u{feff}')
  for at in 0..=text.size {
    expect outline("{text.first_bytes(at)}{unseen}{text.last_bytes(text.size - at)}")
      == "[Verse] |: (ab *) x3 (c)"
  }
}

test "a word keeps the invisible characters that shape its letters" {
  word = each(
    "می\u{200c}خوانم",
    "क्\u{200d}ष",
    "ᠭ\u{180b}ᠠ\u{180e}ᠠ",
    "葛\u{e0100}",
    "ᄀ\u{1160}",
    "❤\u{fe0f}",
    "❤\u{fe0f}\u{200d}🔥",
    "1\u{fe0f}\u{20e3}",
    "🏴\u{e0067}\u{e0062}\u{e0077}\u{e006c}\u{e0073}\u{e007f}",
  )
  expect outline("| {word} |") == "({word})"
  expect outline("| {interleaved(word, '\u{200b}')} |") == "({word})"
}

// Puts `c` before, between and after all the characters of `text`.
fn interleaved(text: Str, c: Char) -> Text {
  text.char_list().map(own => "{c}{own}").join("") + "{c}"
}

fn chars_with(property: Str) -> List<Char> {
  ranges = unicode.property_ranges(property) else panic("it's a property")
  var chars = List<Char>()
  for range in ranges.chunks(2) {
    for code in range[0]..=range[1] {
      chars.push(Char.of(u32(code)) else panic("it's a character"))
    }
  }

  chars
}

test "no invisible character changes how a sheet is read, wherever it stands" {
  text = "# é |\n[section Café]: |: שלום – 노래 [fill: ❤] :|×3\n\n| (2×), | [repeat Café]\n"
  shapers = chars_with("Join_Control") + chars_with("Variation_Selector") + ['\u{34f}']
  controls = chars_with("Control").filter(c => not c.is_space())
  anchors: List<Char> = ['\u{fff9}', '\u{fffa}', '\u{fffb}', '\u{fffc}']
  for c in chars_with("Default_Ignorable_Code_Point") + controls + anchors {
    expect (Int(c), outline("| a |\n{c}\n| {c}b |{c}{c}")) == (Int(c), "(a) (b)")
    if not shapers.has(c) {
      expect (Int(c), items_and_lyrics(interleaved(text, c))) == (Int(c), items_and_lyrics(text))
    }
  }
}

test "a braille blank is read just as a space is" {
  text = " # a |\n[section Big Finish] | é b | \n \n[repeat Big Finish x 2] "
  expect items_and_lyrics(text.replace(" ", "\u{2800}")) == items_and_lyrics(text)
}

test "pasted invisible characters make no bar or word, and hide no name" {
  input = """
    [section Café\u{200b}] | שלום\u{200f} |
    \u{2800}
    [Solo] | –\u{200e} | –\u{200e} | [fill] |
    \u{fffc}
    [repeat Café]
    \u{2800}
    \u{1a}
    """
  chart = """
    Bar    Time  Meter  Tempo  Pass  Words

    Café
      1  0:00.0    4/4    120        שלום

    Solo
    2-3  0:02.0    4/4    120        (2 bars)
      4  0:06.0    4/4    120        [FILL]
                                       * fill after "שלום", sung 3 bars earlier

    Café (2nd time)
      5  0:08.0    4/4    120        שלום

    Total: 5 bars, 20 beats, 0:10.0
    """
  expect run(input, "--compact") == printed(chart)
}

test "a joiner or a variation selector makes no word, and hides no name or count" {
  // The character goes in place of each @.
  marked = """
    [section Café@] é@ | –@ | …@ | [fill] ×@2 | b (to Café)
    | [section ❤] c | [return to Caf@é@] [repeat Café 2×@] [repeat ❤@]
    """
  unseen = each("\u{34f}", "\u{fe0e}", "\u{200c}", "\u{200d}", "\u{fe0f}", "\u{e0100}")
  options = each("- --compact", "- --only Café:2", "- --only ❤@")
  without = run_with(options.replace("@", ""), marked.replace("@", ""))
  ran = run_with(options.replace("@", unseen), marked.replace("@", unseen))
  expect (ran.exit_code, ran.stdout.replace(unseen, "")) == (0, without.stdout)
  expect ran.stderr == read_as_words("(to Café)", 1, 47)
}

test "a section's name can be pasted into an option" {
  name = each("Le Café\u{200b}", "\u{200f}Le Café", "Le\u{2800}Café")
  expect run("a | [section {name}] b", "--only '{name}'")
    == run("a | [section Le Café] b", "--only 2")
}
