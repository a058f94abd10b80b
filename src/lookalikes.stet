// Finds the words that look like a mark without its square brackets. They might be sung, so they
// only get a warning.
import ./marks { Direction, Mark, Written }
import ./recalls
import ./settings { Section }
import ./sheet { Item }
import ./tokens { Token }

// All that a bar has on one line, from its first word to its last. `words` has a character for each
// one that's written, with spaces in place of any fill.
pub data Lyric { written: Written, words: Text }

pub fn lyrics_in(line: Str, line_tokens: [Token]) -> List<Lyric> {
  chars = line.char_list()
  bars = line_tokens.split_where(token => token is :bar_line(_))
  bars.filter_map(bar => lyric_of(bar, chars))
}

fn lyric_of(bar: [Token], line: [Char]) -> Lyric? {
  :word(first) = try bar.first_where(token => token is :word(_)) else return none
  var words = "", column = first.column
  for token in bar {
    :word(word) = token else continue
    for _ in column..word.column { words.push(' ') }
    words.add(word.text)
    column = word.column + word.text.char_count()
  }

  typed = Text.from_chars(line[first.column - 1..column - 1])
  Lyric { written: Written { ..first, text: tokens.printable(typed) }, words }
}

// Returns them in page order. `items` are the song's, which say what sections there are.
pub fn find(lyrics: [Lyric], items: [Item]) -> List<Written> {
  var sections = Map<Text, Section>()
  for at, item in items {
    :mark(Mark { meaning: :section(name), .. }) = item else continue
    sections[marks.name_key(name)] = Section { name, at }
  }

  most_in_a_name = sections.map((key, _) => key.count("(")).max() else 0
  var found = List<Written>()
  for lyric in lyrics {
    if looks_like_mark(lyric.words.trim_suffix(":"), sections) { found.push(lyric.written) }
    if not lyric.words.has('(') { continue }
    (typed, words) = (lyric.written.text.char_list(), lyric.words.char_list())
    for (open, close) in bracket_pairs(words) {
      inside = deciding_part(words[open + 1..close], most_in_a_name)
      if not looks_like_mark(inside, sections) { continue }
      found.push(Written {
        text: Text.from_chars(typed[open..close + 1]),
        line: lyric.written.line,
        column: lyric.written.column + open,
      })
    }
  }

  found
}

fn bracket_pairs(chars: [Char]) -> List<(Size, Size)> {
  var pairs = List<(Size, Size)>(), unclosed = List<Size>()
  for at, c in chars {
    if c == '(' { unclosed.push(at) }
    if c == ')' and unclosed.pop() is some(open) { pairs.push((open, at)) }
  }

  pairs.sorted()
}

// Once there are more brackets than any section's name has, the rest can't change whether the words
// look like a mark. Leaving it out keeps deep nesting quick.
fn deciding_part(words: [Char], most_in_a_name: Int) -> Text {
  var text = "", opened = 0
  for c in words {
    text.push_char(c)
    if c == '(' { opened += 1 }
    if opened > most_in_a_name { break }
  }

  text
}

// Other marks, such as [fine] or [fill my cup], are too much like lyrics.
fn looks_like_mark(words: Str, sections: Map<Text, Section>) -> Bool {
  meaning = marks.meaning_of(words) else return false
  match meaning {
    :repeat(_) | :meter(_) => true
    :fill(note) => note.is_empty()
    :section(name) => marks.is_usual_section(name)
    :recall(text) => recalls.look_up(text, sections) is :found(_, _)
    :direction(Direction { kind: :return_once, target: :top | :segno, .. }) => true
    :direction(Direction { target: :section(name), .. }) => sections.has(name)
    else => false
  }
}
