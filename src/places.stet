// Places in a song with its repeats unfolded: where a direction is heeded, and where a jump lands.
import ./repeats { Pass, Repeat }
import ./sheet
import ./song { Song }
import ./timing { Count }

// An item, and the pass of each repeat that it's in, from the inside out.
pub data Place { at: Size, passes: List<Pass> }

// These keys sort in the order that the places would be reached if there were no jumps.
pub fn Place.order_key(self, song: Song) -> List<Int> {
  var key = List<Int>()
  for pass in reverse @passes { key.extend([song.repeats[pass.repeat].start, pass.number]) }
  key + [@at]
}

// A direction inside a repeat waits for the last pass that reaches it.
pub fn last_time(song: Song, at: Size) -> Place {
  passes = song.around[at].map(id => Pass { repeat: id, number: song.repeats[id].last_pass_at(at) })
  Place { at, passes }
}

// Where a jump from `origin` to `at` lands. That's a bar, or the end of the song.
pub fn landing(song: Song, origin: Place, at: Size) -> Place {
  if at == song.items.size { return Place { at, passes: [] } }
  passes = song.around[at].map(id => {
    current = origin.passes.first_where(pass => pass.repeat == id)?.number
    Pass { repeat: id, number: landing_pass(song, song.repeats[id], at, current) }
  })

  Place { at, passes }
}

// A jump to a repeat's first bar plays it all again. A jump within a repeat stays on the `current`
// pass if that plays the bar. Any other joins the last pass that does, so that a return to a chorus
// doesn't bring back the verse that shares its repeat.
fn landing_pass(song: Song, repeat: Repeat, at: Size, current: Count?) -> Count {
  if not sheet.has_bar(song.items[repeat.start..at]) { return 1 }
  if current is some(pass) and (repeat.ending_at(at)?.is_for(pass) else true) { return pass }
  repeat.last_pass_at(at)
}
