// Finds the words that are sung just before each fill, by listening to the bars as they're played.
import unicode
import ./invisible
import ./sheet { Piece }

const cue_length = 5

// `bars_ago` is 0 if the words end in the fill's own bar. `words` is empty if none are sung yet.
pub data Cue { fill: Text, words: List<Text>, bars_ago: Int }

spec fn sung_in(bar: [Piece]) -> [Text] {
  claim (result.size == 0) == every piece in bar { not (piece is :word(word) and is_sung(word)) }

  last = bar.last() else return []
  before = sung_in(bar[..bar.size - 1])
  if last is :word(word) and is_sung(word) { before + [word] } else { before }
}

// The words since the last bar that has none.
spec fn open_phrase(bars: [List<Piece>]) -> [Text] {
  last = bars.last() else return []
  if sung_in(last).size == 0 { [] } else { open_phrase(bars[..bars.size - 1]) + sung_in(last) }
}

// How many of the last bars have no words.
spec fn silence(bars: [List<Piece>]) -> Int {
  claim 0 <= result <= bars.size

  last = bars.last() else return 0
  if sung_in(last).size == 0 { silence(bars[..bars.size - 1]) + 1 } else { 0 }
}

spec fn last_five_words(bars: [List<Piece>]) -> [Text] {
  phrase = open_phrase(bars[..bars.size - silence(bars)])
  phrase[max(phrase.size - 5, 0)..]
}

spec fn fills_in(bar: [Piece]) -> Int { bar.count(piece => piece is :fill(_)) }

// `heard` ends with the part of the fill's own bar that comes before it.
spec fn is_cue(cue: Cue, fill: Text, heard: [List<Piece>]) -> Bool {
  cue.fill == fill
    and cue.words == last_five_words(heard)
    and (cue.words.size == 0 or cue.bars_ago == silence(heard))
}

// Each fill in `bar` has its cue, when it's played after the bars `earlier`.
pub spec fn are_cues(cues: [Cue], earlier: [List<Piece>], bar: [Piece]) -> Bool {
  cues.size == fills_in(bar) and every at, piece in bar {
    if piece is :fill(fill) {
      cues.get(fills_in(bar[..at])) is some(cue) and is_cue(cue, fill, earlier + [bar[..at]])
    }
  }
}

spec fn Phrase.follows(self, heard: [List<Piece>]) -> Bool {
  @words == last_five_words(heard) and (@words.size == 0 or @bars_ago == silence(heard))
}

// The end of the latest phrase.
data Phrase { words: List<Text> = [], bars_ago: Int = 0 }

pub type Listener { phrase: Phrase, pub readonly heard: ProofOnly<List<List<Piece>>> }
  claim @phrase.follows(@heard + [[]])

pub fn Listener.new() -> Listener {
  claim result.heard == []

  Listener { phrase: Phrase {}, heard: proof_only([]) }
}

// Returns a cue for each fill in the bar.
pub fn Listener.hear(edit self, bar: [Piece]) -> List<Cue> {
  claim are_cues(result, old @heard, bar)
  claim @heard == old @heard + [bar]

  var cues = List<Cue>()
  for at, piece in bar {
    invariant @phrase.follows(@heard + [bar[..at]])
    invariant are_cues(cues, @heard, bar[..at])

    match piece {
      :word(word) => if is_sung(word) { @phrase.add(word) }
      :fill(fill) => cues.push(Cue { fill, words: copy @phrase.words, bars_ago: @phrase.bars_ago })
    }
  }

  @phrase.bars_ago += 1
  @heard = proof_only(@heard + [bar])
  cues
}

fn Phrase.add(edit self, word: Str) {
  if @bars_ago > 1 { @words.clear() }  // A bar without words ends a phrase.
  if @words.size == cue_length { _ = @words.remove(0) }
  @words.push(word)
  @bars_ago = 0
}

pub spec fn has_no_word_or_fill(bar: [Piece]) -> Bool {
  sung_in(bar).size == 0 and fills_in(bar) == 0
}

pub fn is_bare(bar: [Piece]) -> Bool {
  claim result == has_no_word_or_fill(bar)

  bar.all(piece => piece is :word(word) and not is_sung(word))
}

// Dashes, slashes, dots and % only hold a place, in any of their forms, such as an ellipsis.
fn is_sung(word: Str) -> Bool { unicode.nfkc(word).chars.any(c => not holds_place(c)) }

fn holds_place(c: Char) -> Bool {
  is_dash = unicode.category(c) == :dash_punctuation or c is '−' | '⁓'
  is_dash or c is '/' | '.' | '%' or invisible.is_one(c)
}
