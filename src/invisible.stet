// The characters that come with pasted text and can't be seen. They mustn't make a bar or a word,
// or tell two names apart.
import unicode

// These two make an emoji of a digit, # or *. No other emoji starts with an ASCII character.
const emoji_selector: Char = '\u{fe0f}'
const keycap: Char = '\u{20e3}'

// Drops them from a line of a sheet, except for those that may shape an emoji or a script's
// letters. Those always follow a visible character of the same word.
pub fn as_seen(line: Str) -> Text {
  var seen = "", base: Char = ' ', may_be_keycap = false
  for c in line.chars {
    if not is_one(c) {
      if may_be_keycap and c == keycap { seen.push_char(emoji_selector) }
      base = blank_as_space(c)
      seen.push_char(base)
      may_be_keycap = false
    } else if may_shape(base, c) {
      seen.push_char(c)
    } else if c == emoji_selector and base is '0'..='9' | '#' | '*' {
      may_be_keycap = true
    }
  }

  seen
}

// Drops them all, from text that's only to be matched.
pub fn dropped_from(text: Str) -> Text {
  var visible = ""
  for c in text.chars {
    if not is_one(c) { visible.push_char(blank_as_space(c)) }
  }

  visible
}

pub fn is_one(c: Char) -> Bool {
  if c is '\u{0}'..='\u{9f}' { return c is not ' '..='~' and not c.is_space() }
  unicode.is_default_ignorable(c)
    or c is '\u{fff9}'..='\u{fffc}'    // what's left of an annotation or a picture
    or c is '\u{13430}'..='\u{1343f}'  // joiners of hieroglyphs
    or c == '\u{1d159}'                // a musical note with no head
}

// The braille blank is often pasted for a space or an empty line.
fn blank_as_space(c: Char) -> Char {
  if c == '\u{2800}' { ' ' } else { c }
}

// `base` is the last visible character before `c`.
fn may_shape(base: Char, c: Char) -> Bool {
  match c {
    // Joiners and variation selectors are shared by emoji and many scripts.
    '\u{34f}' | '\u{200c}' | '\u{200d}' | '\u{fe00}'..='\u{fe0f}' | '\u{e0100}'..='\u{e01ef}' =>
      base.utf8_size() > 1 and not base.is_space()
    '\u{115f}' | '\u{1160}' => base is '\u{1100}'..='\u{11ff}'  // Hangul's separate letters
    '\u{180b}'..='\u{180f}' => unicode.script(base) == :mongolian
    '\u{13430}'..='\u{1343f}' => unicode.script(base) == :egyptian_hieroglyphs
    '\u{1bca0}'..='\u{1bca3}' => unicode.script(base) == :duployan
    '\u{e0020}'..='\u{e007f}' => base == '🏴'  // the tags that say whose flag it is
    else => false
  }
}
