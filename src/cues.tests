import unicode
import ./sheet

// Each cue's words, and how many bars ago they ended.
fn cues_in(text: Str) -> List<Text> {
  var listener = Listener(), cues = List<Cue>()
  for item in sheet.parse(text) {
    if item is :bar(bar) { cues.append(listener.hear(bar.pieces)) }
  }

  cues.map(cue => "{cue.words.join(" ")}:{cue.bars_ago}")
}

test "a cue is the last five words before the fill, across bar lines" {
  expect cues_in("| a b c | d e f [fill] g [fill] | [fill] h |")
    == ["b c d e f:0", "c d e f g:0", "c d e f g:1"]
}

test "a cue doesn't join words across a bar that has none" {
  expect cues_in("| a b | - | % / [fill] | c [fill] |") == ["a b:2", "c:0"]
}

test "a fill can come before any words" { expect cues_in("| [fill] a |") == [":0"] }

test "dashes, slashes, dots and % aren't words, unless there's more to them" {
  expect cues_in("| a {each("-", "–", "—", "/", "...", "%", "-/-")} [fill] |") == ["a:0"]
  expect cues_in("| oh... 100% —é [fill] |") == ["oh... 100% —é:0"]
}

test "three dots that an editor turned into an ellipsis still aren't a word" {
  expect cues_in("| a | … | [fill] |") == ["a:2"]
}

test "nothing that Unicode calls a dash is a word, nor any other form of a slash, a dot or %" {
  dashes = unicode.property_ranges("Dash") else panic("it's a property")
  for code in u32(0x21)..0x10000 {
    c = Char.of(code) else continue
    is_dash = dashes.chunks(2).any(range => range[0] <= code <= range[1])
    if is_dash or unicode.nfkc("{c}").bytes.all(byte => "/.%".has(byte)) {
      expect cues_in("| a {c} {c}\u{200b} [fill] |") == ["a:0"]
    }
  }
}
