// Gathers a stretch's bars into the chart's rows.
import ./cues
import ./directions { Plan }
import ./performance { Played, Turn }
import ./places { Place }
import ./song { Song }
import ./stretch { Excerpt, Stretch }
import ./timeline { Entry }
import ./timing { Count }

// One bar, or a run of bars with no words. `passes` is empty unless it's the same for all of them.
pub data Row { first: Entry, bars: Count, passes: Text }

// `ahead` is the first bar that isn't in a row yet.
pub type Rows { plan: read Plan, excerpt: Excerpt, is_compact: Bool, ahead: Entry? }

pub fn Rows.new(plan: Plan, chosen: Stretch, is_compact: Bool) -> Rows {
  var excerpt = Excerpt(plan, chosen)
  ahead = excerpt.next()
  Rows { plan, excerpt, is_compact, ahead }
}

pub fn Rows.next(edit self) -> Row? {
  first = try @ahead.take()
  @ahead = @excerpt.next()
  var row = Row { passes: passes_text(@plan, first.played.turn), bars: 1, first }
  if not @is_compact or not cues.is_bare(row.first.played.pieces) { return row }

  while @ahead is some(entry) and continues_run(entry, row.first) {
    if passes_text(@plan, entry.played.turn) != row.passes { row.passes.clear() }
    row.bars += 1
    @ahead = @excerpt.next()
  }

  row
}

// A row shows one meter and one tempo, so a change of either ends a run, as a heading or a jump
// does.
fn continues_run(entry: Entry, first: Entry) -> Bool {
  entry.visit == first.visit
    and entry.played.jumps.is_empty()
    and entry.played.setting.meter == first.played.setting.meter
    and entry.played.setting.tempo == first.played.setting.tempo
    and cues.is_bare(entry.played.pieces)
}

fn passes_text(plan: Plan, turn: Turn) -> Text {
  var parts = passes_at(plan.song, turn.place)
  if turn.recalled is some(inner) {
    parts.append(passes_at(plan.passage_at(turn.place.at).song, inner))
  }

  parts.join(", ")
}

fn passes_at(song: Song, place: Place) -> List<Text> {
  var parts = List<Text>()
  for pass in reverse place.passes {
    repeat = song.repeats[pass.repeat]
    prefix = if repeat.ending_at(place.at) is not none { "ending " } else { "" }
    parts.push("{prefix}{pass.number} of {repeat.times}")
  }

  parts
}
