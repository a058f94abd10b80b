// The ways to spell a count, which is the number of plays in all, and where each one may stand.
import ./invisible
import ./timing { Count }

// Every form can follow "repeat". × is the same as x in all of them.
pub table Form | stands_alone: Bool | ends_recall: Bool {
  multiplier   | true               | true   // x3, x 3 or 3x
  trailing_x   | true               | false  // 3 x
  in_words     | false              | true   // twice or 3 times
  other        | false              | false  // such as 3, x3 times or nothing at all
}

// `times` is none if the number is below 2, or too large.
pub data Spelling { form: Form, times: Count? }

pub const hint = "needs the number of plays in all, from 2 up, as in [repeat twice] or x3"

// Returns none if `text` isn't spelled as a count. Its words have single spaces between them.
pub fn read(text: Str) -> Spelling? {
  if text.is_empty() { return Spelling { form: :other, times: 2 } }
  if text.equals_no_case_ascii("twice") { return Spelling { form: :in_words, times: 2 } }
  if not text[0].is_digit() and text[0] is not 'x' | 'X' and not text.starts_with("×") {
    return none  // Most words stop here.
  }

  plain = as_plain(text)
  digits = plain.trim_suffix("times").trim_chars("x").trim()
  if digits.is_empty() or not digits.bytes.all(byte => byte.is_digit()) { return none }
  (before, after) = plain.cut_text(digits)
  form: Form = match (before, after else "") {
    ("x" | "x ", "") | ("", "x") => :multiplier
    ("", " x") => :trailing_x
    ("", " times") => :in_words
    else => :other
  }

  if digits.parse_digits(10) is some(times) and times >= 2 { return Spelling { form, times } }
  Spelling { form, times: none }
}

// In lower case, with x for ×, and with no invisible character to hide a count.
fn as_plain(text: Str) -> Text {
  var plain = ""
  for c in text.chars {
    if c == '×' {
      plain.push('x')
    } else if not invisible.is_one(c) {
      plain.push_char(c.lower_ascii())
    }
  }

  plain
}

// Reads a count that's a mark by itself, such as x3.
pub fn read_alone(text: Str) -> Spelling? {
  count = try read(text)
  if count.form.stands_alone { count } else { none }
}

// Splits a recall's words, such as "Big Finish x3", into a name and a count of one or two words.
pub fn cut(words: Str) -> (Str, Spelling)? {
  var name = words
  for _ in 0..2 {
    (shorter, some(_)) = name.cut_last(' ') else return none
    name = shorter
    if read(words[name.size + 1..]) is some(count) and count.form.ends_recall {
      return (name, count)
    }
  }

  none
}

// True if words that can't be read were more likely meant as a count than as a name, such as "once"
// or "three times".
pub fn is_likely_meant(words: Str) -> Bool {
  lower = words.lower_ascii()
  lower is "once" | "thrice"
    or (lower.ends_with(" times") and cut(words) is none)
    or read_alone(words) is not none
    or lower.get(0)?.is_digit() == true
}
