// Finds the bars that the directions skip, which may be a cut, or a mark in the wrong place. It
// doesn't play the song, so a repeat's count costs nothing.
import ./directions { Plan }
import ./places { Place }
import ./repeats { Pass, Repeat }
import ./sheet
import ./song { Song }

pub fn lines(plan: Plan) -> List<Int> {
  song = plan.song
  var is_played = List.filled(song.items.size, false)
  var start = Place { at: 0, passes: song.around[0].map(repeat => Pass { repeat, number: 1 }) }
  for jump in plan.jumps {
    mark_played(edit is_played, song, start, jump.from)
    start = copy jump.to
  }

  mark_played(edit is_played, song, start, Place { at: song.items.size, passes: [] })
  mark_recalled(edit is_played, plan)

  var found = List<Int>()
  for at, item in song.items {
    if is_played[at] { continue }
    match item {
      :bar(bar) => found.push(bar.line)
      :recall(recall) => found.push(recall.written.line)
      :mark(_) => {}
    }
  }

  found.dedup()
  found
}

fn mark_played(edit is_played: [Bool], song: Song, start: Place, end: Place) {
  // Another pass can bring round any part of a repeat that's around either end.
  low = outermost_repeat(song, start)?.start else start.at
  high = outermost_repeat(song, end)?.end else end.at
  end_key = end.order_key(song)
  for at in low..high {
    if is_played[at] or song.items[at] is :mark(_) { continue }
    if next_time(song, at, song.around[at], start.at, start.passes) is some(passes) {
      is_played[at] = Place { at, passes }.order_key(song) < end_key
    }
  }
}

// A recall that's reached plays every bar of its section.
fn mark_recalled(edit is_played: [Bool], plan: Plan) {
  var sections = Set<Size>()
  for at, item in plan.song.items {
    if item is :recall(recall) and is_played[at] { sections.add(recall.section) }
  }

  for section in sections {
    for at in section..sheet.section_end(plan.song.items, section) { is_played[at] = true }
  }
}

fn outermost_repeat(song: Song, place: Place) -> read Repeat? {
  song.repeats[(try place.passes.last()).repeat]
}

// The passes of the repeats `around` the item `at`, when it's next reached from `from` on `passes`.
fn next_time(song: Song, at: Size, around: [Size], from: Size, passes: [Pass]) -> List<Pass>? {
  if passes.last() is some(outer) and around.last() == outer.repeat {
    repeat = song.repeats[outer.repeat]
    inner = around[..around.size - 1]
    if (repeat.ending_at(at)?.is_for(outer.number) else true)
        and next_time(song, at, inner, from, passes[..passes.size - 1]) is some(found) {
      return found + [outer]
    }

    number = try repeat.next_pass_at(at, outer.number)
    return first_time(song, at, inner) + [Pass { ..outer, number }]
  }

  if at >= from { first_time(song, at, around) } else { none }
}

fn first_time(song: Song, at: Size, around: [Size]) -> List<Pass> {
  around.map(repeat => Pass {
    repeat,
    number: song.repeats[repeat].next_pass_at(at, 0) else panic("every item has a pass"),
  })
}
