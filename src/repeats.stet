// Matches up a sheet's repeat signs.
import ./marks { Mark, Written }
import ./sheet { Item }
import ./timing { Count }

// The items from `start` up to `end` are played `times` times.
pub data Repeat { start: Size, end: Size, times: Count }

// Returns the repeats in the order that they end, so an inner one comes before those around it.
pub fn find(items: [Item]) -> List<Repeat> {
  var finder = Finder { items }
  for at, item in items {
    if item is :mark(mark) { finder.read(at, mark) }
  }

  if finder.open.last() is some(open) { fail open.written.problem("has no :| to close it") }
  take finder.found
}

// A repeat whose end hasn't been reached yet.
data Open { start: Size, written: Written, times: Count? = none }

type Finder {
  items: [Item],
  found: List<Repeat> = [],
  open: List<Open> = [],
  section_start: Size = 0,
}

fn Finder.read(edit self, at: Size, mark: Mark) {
  match mark.meaning {
    :section(_) => @section_start = at
    :repeat_start => @open.push(Open { start: at, written: mark.written })
    :repeat_end(times) => @close(at, mark.written, times)
    :repeat(times) => @close(at, mark.written, times)
    else => {}
  }
}

fn Finder.close(edit self, at: Size, written: Written, times: Count?) {
  var open = @open.pop() else @open_at_section(written, is_counted: times is not none)
  if not sheet.has_bar(@items[open.start..at]) {
    fail written.problem("has no bars to repeat. It goes after them")
  }

  open.times = times
  @finish(open, at + 1)
}

// With no |: a repeat goes back to the start of its section. That's refused if it would land inside
// another repeat, and for a bare :| after another repeat, which musicians read in two ways.
fn Finder.open_at_section(self, written: Written, is_counted: Bool) -> Open {
  if @found.last() is some(last) and last.end > @section_start {
    if not is_counted or @found.any(other => other.start < @section_start < other.end) {
      fail written.problem("needs a |: to show where its repeat starts")
    }
  }

  Open { start: @section_start, written }
}

fn Finder.finish(edit self, open: Open, end: Size) {
  @found.push(Repeat { start: open.start, end, times: open.times else 2 })
}

// For each of a sheet's items, lists the positions in `repeats` of those that it's inside.
pub fn around_each(repeats: [Repeat], item_count: Size) -> List<List<Size>> {
  var around = List.filled(item_count, List<Size>())
  for id, repeat in repeats {
    for at in repeat.start..repeat.end { around[at].push(id) }
  }

  around
}
