// Gathers a stretch's bars into the chart's rows.
import ./cues
import ./directions { Plan }
import ./performance { Played, Turn }
import ./places { Place }
import ./song { Song }
import ./stretch { Excerpt, Stretch }
import ./timeline { Entry }
import ./timing { Count }

// One bar, or a run of bars with no words. `passes` is empty unless it's the same for all of them.
pub data Row { first: Entry, bars: Count, passes: Text }

// `bars` are the song's, up to this row's last. Only a row of one bar holds a word or a fill.
pub spec fn Row.is_in_whole_chart(self, bars: [Played], plan: Plan) -> Bool {
  number = @first.number
  performance.is_opening(bars, plan)
    and number >= 1
    and bars.size == number + @bars - 1
    and stretch.is_in_whole_chart(@first, bars[..number], plan)
    and (@bars == 1 or is_run(bars, number - 1))
}

// Showing the bars from `start` on as one row hides no word, fill, jump, meter or tempo.
spec fn is_run(bars: [Played], start: Int) -> Bool {
  0 <= start and every at in start..bars.size {
    cues.has_no_word_or_fill(bars[at].pieces)
      and (at == start or bars[at].jumps.size == 0)
      and bars[at].setting.meter == bars[start].setting.meter
      and bars[at].setting.tempo == bars[start].setting.tempo
  }
}

// `ahead` is the first bar that isn't in a row yet.
pub type Rows {
  plan: read Plan,
  chosen: Stretch,
  excerpt: Excerpt,
  is_compact: Bool,
  ahead: Entry?,
}
  claim is_ready(@excerpt, @ahead, @plan, @chosen)

spec fn is_ready(excerpt: Excerpt, ahead: Entry?, plan: Plan, chosen: Stretch) -> Bool {
  excerpt.is_of(plan, chosen)
    and if ahead is some(entry) {
      stretch.is_in_whole_chart(entry, excerpt.so_far(), plan) and entry.number >= chosen.first
    } else {
      chosen.ends_with(excerpt.so_far(), plan)
    }
}

pub spec fn Rows.is_of(self, plan: Plan, chosen: Stretch, is_compact: Bool) -> Bool {
  @plan == plan and @chosen == chosen and @is_compact == is_compact
}

// All of the song's bars before the next row, including those before the stretch.
pub spec fn Rows.so_far(self) -> [Played] { played_before(@ahead, @excerpt) }

spec fn played_before(ahead: Entry?, excerpt: Excerpt) -> [Played] {
  bars = excerpt.so_far()
  if ahead is none { bars } else { bars[..max(bars.size - 1, 0)] }
}

pub fn Rows.new(plan: Plan, chosen: Stretch, is_compact: Bool) -> Rows {
  claim result.is_of(plan, chosen, is_compact) and chosen.part_of(result.so_far()) == []

  var excerpt = Excerpt(plan, chosen)
  ahead = excerpt.next()
  Rows { plan, chosen, excerpt, is_compact, ahead }
}

pub fn Rows.next(edit self) -> Row? {
  spec earlier = (old self).so_far()
  claim @is_of(old @plan, old @chosen, old @is_compact)
  claim if result is some(row) {
    row.is_in_whole_chart(@so_far(), @plan)
      and row.first.number >= @chosen.first
      and earlier == @so_far()[..row.first.number - 1]
      and (@is_compact or row.bars == 1)
  } else {
    @so_far() == earlier and @chosen.ends_with(earlier, @plan)
  }

  first = try @ahead.take()
  @ahead = @excerpt.next()
  var row = Row { passes: passes_text(@plan, first.played.turn), bars: 1, first }
  if not @is_compact or not cues.is_bare(row.first.played.pieces) { return row }

  while @ahead is some(entry) and continues_run(entry, row.first) {
    invariant is_ready(@excerpt, @ahead, @plan, @chosen)
    invariant row.is_in_whole_chart(played_before(@ahead, @excerpt), @plan)
    invariant row.first.number == earlier.size + 1 and row.first.number >= @chosen.first
    invariant earlier == played_before(@ahead, @excerpt)[..earlier.size]
    invariant is_run(played_before(@ahead, @excerpt), earlier.size)

    if passes_text(@plan, entry.played.turn) != row.passes { row.passes.clear() }
    row.bars += 1
    @ahead = @excerpt.next()
  }

  row
}

// A row shows one meter and one tempo, so a change of either ends a run, as a heading or a jump
// does.
fn continues_run(entry: Entry, first: Entry) -> Bool {
  entry.visit == first.visit
    and entry.played.jumps.is_empty()
    and entry.played.setting.meter == first.played.setting.meter
    and entry.played.setting.tempo == first.played.setting.tempo
    and cues.is_bare(entry.played.pieces)
}

fn passes_text(plan: Plan, turn: Turn) -> Text {
  var parts = passes_at(plan.song, turn.place)
  if turn.recalled is some(inner) {
    parts.append(passes_at(plan.passage_at(turn.place.at).song, inner))
  }

  parts.join(", ")
}

fn passes_at(song: Song, place: Place) -> List<Text> {
  var parts = List<Text>()
  for pass in reverse place.passes {
    repeat = song.repeats[pass.repeat]
    prefix = if repeat.ending_at(place.at) is not none { "ending " } else { "" }
    parts.push("{prefix}{pass.number} of {repeat.times}")
  }

  parts
}
