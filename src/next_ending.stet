// Decides whose the next ending on the page is. An ending's mark doesn't say which repeat it's for,
// and where the ending before it stops depends on the answer. The question comes up at three
// places: where an ending begins, at a || inside it, and at the sign that closes it.
import ./marks { Passes }
import ./open_repeats { Open }
import ./sheet { Item }

// A sheet gets the second reading only if the first refuses it. They differ in just one thing,
// which is whether an ending that could be its repeat's last stays open for a next one with other
// passes.
pub type Reading =
  // Only if its own closing sign leads straight to that one. So a later repeat that opens with [3.]
  // isn't taken for part of an earlier one.
  | first
  // Always. This finds a repeat with endings inside a middle ending. It also blames a forgotten :|
  // on the ending that lacks it, where the first reading would blame the ending after.
  | second

// A closing sign is a :| or a count. It leads straight to an ending if there's no bar and no other
// repeat sign between them.
pub type NextEnding {
  passes: [Passes],
  sign_before: Size?,     // the closing sign that leads straight to it
  previous_close: Size?,  // the sign that closes the ending before it, not a repeat inside that
}

// Looks ahead from the ending whose mark is the item `start`.
pub fn after(items: [Item], start: Size) -> NextEnding? {
  var sign_before: Size? = none, previous_close: Size? = none, depth = 0
  for at in start + 1..items.size {
    :mark(mark) = items[at] else {
      sign_before = none
      continue
    }

    match mark.meaning {
      :ending(passes) => return NextEnding { passes, sign_before, previous_close }
      :repeat_start => {
        sign_before = none
        depth += 1
      }
      :repeat_end(_) | :repeat(_) => {
        sign_before = at
        if depth == 0 and previous_close is none { previous_close = at }
        depth -= 1
      }
      else => {}
    }
  }

  none
}

// Where an ending of `open` begins that could be its last: true if it isn't, since this one is to
// follow it.
pub fn NextEnding.is_awaited_by(self, open: Open, reading: Reading) -> Bool {
  not @repeats_a_pass_of(open) and match reading {
    :first => @sign_before is not none and @sign_before == @previous_close
    :second => true
  }
}

// At a || in an ending that's awaiting this one: true if the wait is over, since this one's passes
// go straight on from those of a repeat further out.
pub fn NextEnding.is_left_to(self, outer: [Open]) -> Bool {
  outer.any(open => not @repeats_a_pass_of(open) and @goes_on_from(open))
}

// At the `sign` that closes an ending of `open`: true if this one is its next. One for a pass that
// it already has belongs to an `outer` repeat. With none of those it's kept, to be refused later.
pub fn NextEnding.is_taken_by(self, open: Open, outer: [Open], sign: Size) -> Bool {
  @sign_before == sign and (outer.is_empty() or not @repeats_a_pass_of(open))
}

fn NextEnding.repeats_a_pass_of(self, open: Open) -> Bool {
  open.endings.any(ending => ending.shares_pass(@passes))
}

fn NextEnding.goes_on_from(self, open: Open) -> Bool {
  open.endings.any(ending => ending.leads_on_to(@passes))
}
