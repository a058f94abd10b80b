// Goes through a song in playing order. It keeps no history, so a long song costs no more memory
// than its sheet does.
import ./cursor { Cursor }
import ./directions { Plan }
import ./marks { Written }
import ./places { Place }
import ./repeats { Pass }
import ./settings { Setting }
import ./sheet { Piece }
import ./song { Song }

pub data Played {
  at: Size,  // the bar's position in the song's items
  pieces: List<Piece>,
  setting: Setting,
  passes: List<Pass>,    // one for each repeat that the bar is in, from the inside out
  jumps: List<Written>,  // those taken since the bar before
}

pub type Player { plan: read Plan, cursor: Cursor, jumps_taken: Size }
  claim @cursor.song == @plan.song

pub fn Player.new(plan: Plan) -> Player {
  Player { plan, cursor: Cursor(plan.song), jumps_taken: 0 }
}

// Returns none when the song is over.
pub fn Player.next_bar(edit self) -> Played? {
  // However the player got to a bar, it has the meter and the tempo that are written there.
  claim if result is some(played) {
    @plan.song.items[played.at] is :bar(bar)
      and bar.pieces == played.pieces
      and settings.is_as_written(played.setting, @plan.song.items[..played.at])
  }

  // A bar in an alternate ending is played only on a pass that the ending's mark lists.
  claim if result is some(played) {
    every id in 0..@plan.song.repeats.size {
      every ending in @plan.song.repeats[id].endings {
        if ending.start <= played.at < ending.end {
          any pass in played.passes {
            pass.repeat == id
              and any range in ending.passes { range.first <= pass.number <= range.last }
          }
        }
      }
    }
  }

  song = @plan.song
  var jumps = List<Written>()
  while @cursor.next() is some(here) {
    proof places.passes_are_in_range(song, here)
    if @plan.jumps.get(@jumps_taken) is some(jump) and jump.from == here {
      @jumps_taken += 1
      @cursor.jump_to(jump.to)
      jumps.push(jump.written)
    } else if song.items[here.at] is :bar(bar) {
      setting = song.settings[here.at]
      return Played { at: here.at, pieces: bar.pieces, setting, passes: here.passes, jumps }
    }
  }

  none
}

// The lines with bars that the directions skip. That may be a cut, or a mark in the wrong place.
pub fn unplayed_lines(plan: Plan) -> List<Int> {
  var player = Player(plan), is_played = List.filled(plan.song.items.size, false)
  while player.next_bar() is some(played) { is_played[played.at] = true }

  var lines = List<Int>()
  for at, item in plan.song.items {
    if item is :bar(bar) and not is_played[at] { lines.push(bar.line) }
  }

  lines.dedup()
  lines
}
