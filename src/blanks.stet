// A blank is two bar lines with no words between them. It might be meant as a bar or be a slip, and
// a guess would put every total out. So it's refused as an empty bar, unless it holds a recall.
//
// A plain section's mark is a recall only if no words come before the next section or the sheet's
// end. So a blank that holds one may have to wait for what follows it:
//
//   | [3/4] |               Refused at once, since it holds no section's mark.
//   | [Tag x2] |            Allowed at once, since this mark can only be a recall.
//   | [Tag] [Coda] |        Allowed at once, since [Coda] shows that [Tag] is a recall.
//   | [Tag] | [Coda] home   Allowed when [Coda] comes, for the same reason.
//   | [Tag] | home          Refused when "home" comes, since that makes [Tag] a written section.
import ./marks { Meaning, Problem }
import ./tokens { BarLine }

// It's shown a sheet's bar lines, words and marks in order, and fails at an empty bar.
pub type Blanks {
  pub readonly last_bar_line: BarLine?,
  since_bar_line: Contents,
  undecided_end: BarLine?,  // the end of a blank that's waiting for what follows
}

type Contents = no_section | one_plain_section | recall

pub fn Blanks.new() -> Blanks {
  Blanks { last_bar_line: none, since_bar_line: :no_section, undecided_end: none }
}

// A fill counts as words.
pub fn Blanks.see_words(self) {
  if @undecided_end is some(end) { fail empty_bar(end) }
}

pub fn Blanks.see_mark(edit self, meaning: Meaning) {
  if meaning is not :section(_) | :recall(_) { return }
  is_alone = @since_bar_line == :no_section
  @since_bar_line = if is_alone and meaning is :section(_) { :one_plain_section } else { :recall }
  @undecided_end = none
}

pub fn Blanks.see_bar_line(edit self, take bar_line: BarLine, follows_words: Bool) {
  if not follows_words and @last_bar_line is some(last) and could_enclose_bar(last, bar_line) {
    match @since_bar_line {
      :no_section => fail empty_bar(bar_line)
      :one_plain_section => @undecided_end = bar_line
      :recall => {}
    }
  }

  @last_bar_line = bar_line
  @since_bar_line = :no_section
}

fn empty_bar(end: BarLine) -> Problem {
  end.written.problem("ends an empty bar. Write - for a bar without words, or remove a bar line")
}

// The bar line that ends one line of text may be written again to begin the next. So may one just
// outside a repeat, and a double bar may stand beside a repeat sign.
fn could_enclose_bar(left: BarLine, right: BarLine) -> Bool {
  if left.written.line != right.written.line { return false }
  if left.ends_repeat() and not left.starts_repeat() { return false }
  if right.starts_repeat() and not right.ends_repeat() { return false }
  left.is_plain() or right.is_plain()
}
