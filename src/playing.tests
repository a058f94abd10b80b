// Plays a sheet without printing it, for the tests that only look at which bars come.
import ./directions
import ./performance { Played }
import ./player { Player }
import ./sheet
import ./song { Song }

pub fn play(text: Str) -> List<Played> {
  parsed = Song(sheet.parse(text))
  plan = directions.follow(parsed)
  var player = Player(plan), bars = List<Played>()
  while player.next_bar() is some(played) { bars.push(played) }
  bars
}

pub fn first_word(played: Played) -> Text {
  if played.pieces[0] is :word(word) { word } else { "*" }
}

// The bars in playing order, or else why the sheet is refused.
pub fn order(text: Str) -> Text {
  play(text).map(first_word).join("") catch problem { problem.message }
}

pub fn meters_and_tempos(text: Str) -> Text {
  play(text).map(played => "{played.setting.meter}@{played.setting.tempo}").join(" ")
}
