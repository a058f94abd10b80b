// Finds a sheet's repeats, by pairing up its repeat signs, counts and alternate endings.
import ./endings { Ending }
import ./marks { Mark, Meaning, Passes, Written }
import ./next_ending { NextEnding, Reading }
import ./open_repeats { Open, Stage }
import ./repeats { Repeat, are_nested }
import ./sheet { Item }
import ./timing { Count }

// Returns the repeats in the order that they end, so an inner one comes before those around it.
pub fn find(items: [Item]) -> List<Repeat> {
  claim if succeeds {
    are_nested(result) and every repeat in result { repeat.end <= items.size }
  }

  read_all(items, :first) catch _ { read_all(items, :second) }
}

fn read_all(items: [Item], reading: Reading) -> List<Repeat> {
  claim if succeeds {
    are_nested(result) and every repeat in result { repeat.end <= items.size }
  }

  var finder = Finder { items, reading }
  for at, item in items {
    // Nothing that's found cuts across an open repeat's parts, so each one nests when it closes.
    invariant finder.is_sound(at)

    if item is :mark(mark) { finder.read(at, mark) }
  }

  while finder.stage() == :last_ending { finder.leave_last_ending(items.size) }
  if finder.open.last() is some(open) {
    ending = open.endings.last() else fail open.written.problem("has no :| to close it")

    // If the count is why this ending was left open, the count is what's reported.
    if open.times is not none { _ = endings.count_passes(open.endings, open.times) }
    fail endings.needs_close(ending)
  }

  take finder.found
}

type Finder {
  items: [Item],
  reading: Reading,
  found: List<Repeat> = [],
  open: List<Open> = [],
  section_start: Size = 0,
  next: NextEnding? = none,        // the ending after the latest that's been read
  counted_section: Size? = none,   // the start of the latest repeat with a count and no |:
  closing_count: Written? = none,  // the latest count with no :| that closed a |:
}

// What holds of the repeats that are found and open, when the items before `at` have been read.
spec fn Finder.is_sound(self, at: Int) -> Bool {
  @section_start <= at
    and are_nested(@found)
    and (every repeat in @found { repeat.end <= at })
    and every inner, open in @open {
      open.is_sound(@found)
        and open.latest() <= at
        and every outer in 0..inner { @open[outer].latest() <= open.start }
    }
}

// `open` could be the innermost open repeat.
spec fn Finder.admits(self, open: Open, at: Int) -> Bool {
  open.is_sound(@found)
    and open.latest() <= at
    and every outer in @open { outer.latest() <= open.start }
}

fn Finder.stage(self) -> Stage? { @open.last()?.stage }

fn Finder.read(edit self, at: Size, mark: Mark) {
  proved require @is_sound(at)
  claim if succeeds { @is_sound(at + 1) }

  while @stops_last_ending(at, mark.meaning) {
    @leave_last_ending(at)
    if mark.meaning is :double_bar { break }  // Like a bracket, it closes only the innermost.
  }

  match mark.meaning {
    :section(_) => @section_start = at
    :repeat_start => @open.push(Open { start: at, written: mark.written, has_start_sign: true })
    :repeat_end(times) => @close(at, mark.written, times, has_end_sign: true)
    :repeat(_) if @stage() == :last_ending =>
      fail mark.written.problem("is inside a last ending. Close that with :| or || first")
    :repeat(times) => @close(at, mark.written, times, has_end_sign: false)
    :ending(passes) => @begin_ending(at, mark.written, passes)
    else => {}
  }
}

fn Finder.stops_last_ending(self, at: Size, meaning: Meaning) -> Bool {
  open = @open.last() else return false
  ending = open.endings.last() else return false
  can_stop = match (open.stage, meaning) {
    (:last_ending, :double_bar | :section(_) | :repeat_start | :ending(_)) => true
    (:early_ending, :double_bar) => endings.may_run_on(open.endings, open.times)
      and @next is some(next)
      and next.is_left_to(@open[..@open.size - 1])
    else => false
  }

  can_stop and sheet.has_bar(@items[ending.start..at])
}

fn Finder.leave_last_ending(edit self, at: Size) {
  proved require @is_sound(at) and @stage() is some(:early_ending | :last_ending)
  claim if succeeds { @is_sound(at) }

  open = @open.pop() else panic("an ending is inside an open repeat")
  @finish(open, at)
}

fn Finder.begin_ending(edit self, at: Size, written: Written, passes: [Passes]) {
  proved require @is_sound(at)
  claim if succeeds { @is_sound(at + 1) }

  var open = @open.pop() else @open_at_section(written, is_counted: false)
  if edit open.endings.last() is some(previous) {
    if not previous.goes_back { fail endings.needs_close(previous) }
    previous.end = at
  }

  open.endings.push(Ending { start: at, end: at, passes, written })
  @next = next_ending.after(@items, at)
  is_early = not endings.may_run_on(open.endings, open.times)
    or (@next is some(next) and next.is_awaited_by(open, @reading))
  open.stage = if is_early { :early_ending } else { :last_ending }
  @open.push(open)
}

fn Finder.close(edit self, at: Size, written: Written, times: Count?, has_end_sign: Bool) {
  proved require @is_sound(at)
  claim if succeeds { @is_sound(at + 1) }

  var open = @open.pop() else @open_at_section(written, is_counted: times is not none)
  if not sheet.has_bar(@items[open.start..at]) {
    fail written.problem("has no bars to repeat. It goes after them")
  }

  if has_end_sign {
    if open.sign_taken_by is some(count) { fail count.problem("needs its own |: and :|") }
  } else if open.has_start_sign and open.stage == :body {
    @closing_count = written
  }

  if times is some(count) {
    if open.times is some(earlier) and earlier != count {
      fail written.problem("has a count of {count}, but an earlier ending has {earlier}")
    }

    open.times = count
  }

  if edit open.endings.last() is some(ending) { ending.goes_back = true }
  if open.stage != :body and @next is some(next) and next.is_taken_by(open, @open, at) {
    open.stage = :between_endings
    @open.push(open)
  } else {
    @finish(open, at + 1)
  }
}

// With no |: a repeat goes back to the start of its section. That's refused if it would land inside
// another repeat, and where musicians read it in two ways: for a bare :| after another repeat, and
// for a count after another that went back there.
fn Finder.open_at_section(self, written: Written, is_counted: Bool) -> Open {
  if @found.last() is some(last) and last.end > @section_start {
    is_ambiguous = not is_counted or @counted_section == @section_start
    if is_ambiguous or @found.any(other => other.start < @section_start < other.end) {
      fail written.problem("needs a |: to show where its repeat starts")
    }
  }

  Open { start: @section_start, written, has_start_sign: false, sign_taken_by: @closing_count }
}

fn Finder.finish(edit self, take open: Open, end: Size) {
  proved require @is_sound(end) and @admits(open, end) and (open.start < end or open.stage != :body)
  claim if succeeds { @is_sound(end) }

  if edit open.endings.last() is some(last) { last.end = end }
  for ending in open.endings {
    if not sheet.has_bar(@items[ending.start..ending.end]) {
      fail ending.written.problem("has no bars. It goes just after a bar line")
    }
  }

  times = if open.stage == :body {
    open.times else 2
  } else {
    endings.count_passes(open.endings, open.times)
  }

  if open.times is not none and not open.has_start_sign { @counted_section = open.start }
  @found.push(Repeat { start: open.start, end, times, endings: open.endings })
}
