// Reads a sheet into its bars and the marks between them, in the order that they're written.
import unicode
import ./blanks { Blanks }
import ./invisible
import ./marks { Mark, Problem, Written }
import ./tokens { BarLine, Token }

pub type Item = bar(Bar) | recall(Recall) | mark(Mark)

// `line` is the line of the sheet that it begins on.
pub data Bar { pieces: List<Piece>, line: Int }

pub type Piece = word(Text) | fill(Text)

// It stands for the bars of the section whose mark is the item `section`.
pub data Recall { section: Size, written: Written }

// An item doesn't say where each word stands. A caller that needs to know gets each line that isn't
// a comment, with its tokens, through `see_line`.
pub fn parse(text: Str, see_line: fn(Str, [Token]) = ignore_line) -> List<Item> {
  var reader = Reader {}
  for index, typed in text.lines() {
    line = invisible.as_seen(typed)
    if unicode.trim(line).starts_with("#") { continue }
    line_tokens = tokens.split(line, index + 1)
    see_line(line, line_tokens)
    for token in take line_tokens {
      match token {
        :bar_line(bar_line) => reader.add_bar_line(bar_line)
        :mark(Mark { meaning: :fill(note), .. }) => reader.add_piece(:fill(note), index + 1)
        :mark(mark) => reader.add_mark(mark)
        :word(word) => reader.add_piece(:word(word.text), index + 1)
      }
    }
  }

  reader.end_bar()
  if reader.lacks_bars() {
    fail Problem {
      message: "the sheet has no bars. Divide the words with bar lines, as in | one bar | another |",
    }
  }

  take reader.items
}

pub fn ignore_line(_line: Str, _tokens: [Token]) {}

// A recall counts as bars.
pub fn has_bar(items: [Item]) -> Bool { items.any(item => item is :bar(_) | :recall(_)) }

pub fn starts_section(item: Item) -> Bool {
  item is :mark(Mark { meaning: :section(_) | :recall(_), .. })
}

// Where the section whose mark is the item `at` stops.
pub fn section_end(items: [Item], at: Size) -> Size {
  length = items[at + 1..].find_where(starts_section) else return items.size
  at + 1 + length
}

type Reader {
  items: List<Item> = [],
  pieces: List<Piece> = [],  // the bar that's being read
  line: Int = 0,             // where that bar begins
  waiting: List<Mark> = [],  // marks after that bar's words, which act at its end
  blanks: Blanks = Blanks(),
}

// A mark that can only be a recall is left to be refused with its place.
fn Reader.lacks_bars(self) -> Bool {
  if has_bar(@items) { return @blanks.last_bar_line is none }
  not @items.any(item => item is :mark(Mark { meaning: :recall(_), .. }))
}

fn Reader.add_piece(edit self, take piece: Piece, line: Int) {
  @blanks.see_words()
  if @waiting.first() is some(mark) {
    fail mark.written.problem("is in the middle of a bar. Put it beside a bar line")
  }

  if @pieces.is_empty() { @line = line }
  @pieces.push(piece)
}

fn Reader.add_mark(edit self, take mark: Mark) {
  if not @pieces.is_empty() {
    @waiting.push(mark)
    return
  }

  @blanks.see_mark(mark.meaning)
  if not @join_count(mark) { @items.push(:mark(mark)) }
}

// A :| and a count at the same bar line are one mark, which stands where the :| does. Returns true
// if `mark` was the second of such a pair, and has been joined to the first.
fn Reader.join_count(edit self, mark: Mark) -> Bool {
  if mark.meaning is not :repeat(_) | :repeat_end(_) { return false }
  at = @items.find_last_where(shapes_repeats) else return false
  :mark(first) = @items[at] else return false
  match (first.meaning, mark.meaning) {
    (:repeat(times), :repeat_end(none)) => {
      @items.push(:mark(Mark { ..first, meaning: :repeat_end(times) }))
      _ = @items.remove(at)
    }
    (:repeat_end(none), :repeat(times)) =>
      @items[at] = :mark(Mark { ..mark, meaning: :repeat_end(times) })
    else => return false
  }

  true
}

// False for a mark that makes no difference to what's repeated, such as a meter.
fn shapes_repeats(item: Item) -> Bool {
  :mark(mark) = item else return true
  mark.meaning is :section(_)
    | :recall(_)
    | :repeat_start
    | :repeat_end(_)
    | :repeat(_)
    | :ending(_)
}

fn Reader.add_bar_line(edit self, take bar_line: BarLine) {
  follows_words = not @pieces.is_empty()
  @end_bar()
  written = bar_line.written
  if bar_line.is_double() { @add_mark(Mark { meaning: :double_bar, written }) }
  if bar_line.ends_repeat() { @add_mark(Mark { meaning: :repeat_end(none), written }) }
  if bar_line.starts_repeat() { @add_mark(Mark { meaning: :repeat_start, written }) }
  @blanks.see_bar_line(bar_line, follows_words)
}

fn Reader.end_bar(edit self) {
  if @pieces.is_empty() { return }
  @items.push(:bar(Bar { pieces: replace(edit @pieces, []), line: @line }))
  for mark in replace(edit @waiting, []) { @add_mark(mark) }
}
