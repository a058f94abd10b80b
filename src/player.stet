// Goes through a song in playing order. It keeps no history, so a long song costs no more memory
// than its sheet does.
import ./settings { Setting }
import ./sheet { Piece }
import ./song { Song }

pub data Played {
  at: Size,  // the bar's position in the song's items
  pieces: List<Piece>,
  setting: Setting,
}

pub type Player { at: Size }

pub fn Player.new() -> Player { Player { at: 0 } }

// Returns none when the song is over.
pub fn Player.next_bar(edit self, song: Song) -> Played? {
  // However the player got to a bar, it has the meter and the tempo that are written there.
  claim if result is some(played) {
    song.items[played.at] == :bar(played.pieces)
      and settings.is_as_written(played.setting, song.items[..played.at])
  }

  while @at < song.items.size {
    at = @at
    @at += 1
    if song.items[at] is :bar(pieces) { return Played { at, pieces, setting: song.settings[at] } }
  }

  none
}
