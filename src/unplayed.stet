// Finds the bars that the directions skip, which may be a cut, or a mark in the wrong place. It
// doesn't play the song, so a repeat's count costs nothing.
import ./directions { Plan }
import ./places { Place }
import ./repeats { Pass, Repeat }
import ./sheet
import ./song { Song }

pub fn lines(plan: Plan) -> List<Int> {
  song = plan.song
  var is_played = List.filled(song.items.size, false)
  var start = Place { at: 0, passes: song.around[0].map(repeat => Pass { repeat, number: 1 }) }
  for jump in plan.jumps {
    mark_played(edit is_played, song, start, jump.from)
    start = copy jump.to
  }

  mark_played(edit is_played, song, start, Place { at: song.items.size, passes: [] })
  mark_recalled(edit is_played, plan)

  var found = List<Int>()
  for at, item in song.items {
    if is_played[at] { continue }
    match item {
      :bar(bar) => found.push(bar.line)
      :recall(recall) => found.push(recall.written.line)
      :mark(_) => {}
    }
  }

  found.dedup()
  found
}

fn mark_played(edit is_played: [Bool], song: Song, start: Place, end: Place) {
  // Another pass can bring round any part of a repeat that's around either end.
  low = outermost_repeat(song, start)?.start else start.at
  high = outermost_repeat(song, end)?.end else end.at
  (start_key, end_key) = (start.order_key(song), end.order_key(song))
  for at in low..high {
    if is_played[at] or song.items[at] is :mark(_) { continue }
    is_played[at] =
      places.next_time(song, at, start_key) is some(next) and next.order_key(song) < end_key
  }
}

// A recall that's reached plays every bar of its section.
fn mark_recalled(edit is_played: [Bool], plan: Plan) {
  var sections = Set<Size>()
  for at, item in plan.song.items {
    if item is :recall(recall) and is_played[at] { sections.add(recall.section) }
  }

  for section in sections {
    for at in section..sheet.section_end(plan.song.items, section) { is_played[at] = true }
  }
}

fn outermost_repeat(song: Song, place: Place) -> read Repeat? {
  song.repeats[(try place.passes.last()).repeat]
}
