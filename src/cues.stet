// Finds the words that are sung just before each fill, by listening to the bars as they're played.
import ./sheet { Piece }

const cue_length = 5

// `bars_ago` is 0 if the words end in the fill's own bar. `words` is empty if none are sung yet.
pub data Cue { fill: Text, words: List<Text>, bars_ago: Int }

pub type Listener { words: List<Text>, bars_ago: Int }

pub fn Listener.new() -> Listener { Listener { words: [], bars_ago: 0 } }

// Returns a cue for each fill in the bar.
pub fn Listener.hear(edit self, bar: [Piece]) -> List<Cue> {
  var cues = List<Cue>()
  for piece in bar {
    match piece {
      :word(word) => if is_sung(word) { @hear_word(word) }
      :fill(fill) => cues.push(Cue { fill, words: copy @words, bars_ago: @bars_ago })
    }
  }

  @bars_ago += 1
  cues
}

fn Listener.hear_word(edit self, word: Str) {
  if @bars_ago > 1 { @words.clear() }  // A bar without words ends a phrase.
  if @words.size == cue_length { _ = @words.remove(0) }
  @words.push(word)
  @bars_ago = 0
}

// Dashes, slashes, dots and % only hold a place.
fn is_sung(word: Str) -> Bool {
  word.chars.any(c => c is not '-' | '–' | '—' | '/' | '.' | '%')
}
