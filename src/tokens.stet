// Splits a line of a sheet into bar lines, marks and words.
import printf
import scan { Scanner }
import ./counts
import ./marks { Mark, Written }

pub type Token = bar_line(BarLine) | mark(Mark) | word(Written)

// One of | || |: :| and :|: where a repeat sign's line may be doubled too.
pub data BarLine { written: Written }

pub fn BarLine.is_plain(self) -> Bool { @written.text == "|" }
pub fn BarLine.is_double(self) -> Bool { @written.text == "||" }
pub fn BarLine.ends_repeat(self) -> Bool { @written.text.starts_with(":") }
pub fn BarLine.starts_repeat(self) -> Bool { @written.text.ends_with(":") }

pub fn split(text: Str, line: Int) -> List<Token> {
  var tokens = List<Token>(), scanner = scan.new(text), column = 1
  loop {
    column += scanner.eat_chars_while(c => c.is_space()).char_count()
    if scanner.is_at_end() { return tokens }
    start = scanner.offset()
    skip_token(edit scanner)
    typed = scanner.text_since(start)
    token = classify(Written { text: printable(typed), line, column })
    column += typed.char_count()

    // A heading may end in a colon, as in [Verse]: unless that's part of a repeat sign.
    is_heading = token is :mark(Mark { meaning: :section(_) | :recall(_), .. })
    if is_heading and not scanner.rest.starts_with(":|") and scanner.eat(":") { column += 1 }
    tokens.push(token)
  }
}

// The sheet's text ends up on a terminal, so it's made safe to print as it's read.
pub fn printable(typed: Str) -> Text { printf.replace_control_chars(typed.replace("\t", " ")) }

fn skip_token(edit scanner: Scanner) {
  if scanner.eat("[") {
    _ = scanner.eat_chars_while(c => c is not '[' | ']' | '|')
    _ = scanner.eat("]")
  } else if scanner.eat("|") or scanner.eat(":|") {
    _ = scanner.eat("|")
    _ = scanner.eat(":")
  } else {
    var ahead = copy scanner
    word = ahead.eat_chars_while(c => not c.is_space() and c is not '[' | '|')

    // A colon that touches a bar line is part of a repeat sign.
    _ = scanner.eat(if ahead.peek() == '|' { word.trim_suffix(":") } else { word })
  }
}

fn classify(written: Written) -> Token {
  text = written.text
  if text.strip_prefix("[") is some(rest) {
    inside = rest.strip_suffix("]") else fail written.problem("has no closing ]")
    return :mark(marks.parse(inside, written))
  }

  if text.has(']') { fail written.problem("has no opening [") }
  if text.has('|') { return :bar_line(BarLine { written }) }
  bare = text.strip_prefix("(")?.strip_suffix(")") else text
  if counts.read_alone(bare) is none { :word(written) } else { :mark(marks.parse(bare, written)) }
}
