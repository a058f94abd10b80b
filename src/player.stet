// Goes through a song in playing order. It keeps no history, so a long song costs no more memory
// than its sheet does.
import ./directions { Jump }
import ./marks { Written }
import ./places { Place }
import ./repeats { Pass }
import ./settings { Setting }
import ./sheet { Piece }
import ./song { Song }
import ./timing { Count }

pub data Played {
  at: Size,  // the bar's position in the song's items
  pieces: List<Piece>,
  setting: Setting,
  passes: List<Pass>,    // one for each repeat that the bar is in, from the inside out
  jumps: List<Written>,  // those taken since the bar before
}

pub type Player {
  at: Size,
  passes: List<Count>,  // for each repeat, the pass that it's on, or 1 if the player is outside it
  jumps: List<Jump>,    // those still to take, with the next one last
}

pub fn Player.new(song: Song, jumps: [Jump]) -> Player {
  Player { at: 0, passes: List.filled(song.repeats.size, 1), jumps: jumps.reversed() }
}

// Returns none when the song is over.
pub fn Player.next_bar(edit self, song: Song) -> Played? {
  // However the player got to a bar, it has the meter and the tempo that are written there.
  claim if result is some(played) {
    song.items[played.at] is :bar(bar)
      and bar.pieces == played.pieces
      and settings.is_as_written(played.setting, song.items[..played.at])
  }

  // A bar in an alternate ending is played only on a pass that the ending's mark lists.
  claim if result is some(played) {
    every id in 0..song.repeats.size {
      every ending in song.repeats[id].endings {
        if ending.start <= played.at < ending.end {
          any pass in played.passes {
            pass.repeat == id
              and any range in ending.passes { range.first <= pass.number <= range.last }
          }
        }
      }
    }
  }

  var jumps = List<Written>()
  while @at < song.items.size {
    at = @at
    if @skip_ending(song) { continue }
    passes = song.around[at].map(repeat => Pass { repeat, number: @passes[repeat] })
    if @take_jump(Place { at, passes }) is some(jump) {
      jumps.push(jump)
      continue
    }

    @move_to(song, at + 1, song.around[at])
    if song.items[at] is :bar(bar) {
      return Played { at, pieces: bar.pieces, setting: song.settings[at], passes, jumps }
    }
  }

  none
}

// If the next jump starts from `here`, takes it and returns its mark.
fn Player.take_jump(edit self, here: Place) -> Written? {
  if @jumps.last()?.from != here { return none }
  jump = try @jumps.pop()
  for pass in here.passes { @passes[pass.repeat] = 1 }
  for pass in jump.to.passes { @passes[pass.repeat] = pass.number }
  @at = jump.to.at
  jump.written
}

// If the player has come to an ending for another pass, moves past it and returns true.
fn Player.skip_ending(edit self, song: Song) -> Bool {
  claim if not result {
    identical(self, old self) and every id in song.around[@at] {
      id < song.repeats.size and every ending in song.repeats[id].endings {
        if ending.holds(@at) { id < @passes.size and ending.is_for(@passes[id]) }
      }
    }
  }

  around = song.around[@at]
  for depth, id in around {
    for ending in song.repeats[id].endings {
      if ending.holds(@at) and not ending.is_for(@passes[id]) {
        @move_to(song, ending.end, around[depth..])
        return true
      }
    }
  }

  false
}

// Moves on to `next`, unless one of the repeats `around` the player ends there with passes to go.
fn Player.move_to(edit self, song: Song, next: Size, around: [Size]) {
  @at = next
  for id in around {
    repeat = song.repeats[id]
    if repeat.end != next { return }
    if @passes[id] < repeat.times {
      @passes[id] += 1
      @at = repeat.start
      return
    }

    @passes[id] = 1
  }
}

// The lines with bars that the directions skip. That may be a cut, or a mark in the wrong place.
pub fn unplayed_lines(song: Song, jumps: [Jump]) -> List<Int> {
  var player = Player(song, jumps), is_played = List.filled(song.items.size, false)
  while player.next_bar(song) is some(played) { is_played[played.at] = true }

  var lines = List<Int>()
  for at, item in song.items {
    if item is :bar(bar) and not is_played[at] { lines.push(bar.line) }
  }

  lines.dedup()
  lines
}
