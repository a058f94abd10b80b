// Adds to each played bar what depends on the bars before it, such as its number and its time.
import ./cues { Cue, Listener }
import ./directions { Plan }
import ./marks { Target }
import ./performance { Played }
import ./player { Player }
import ./settings { Section }
import ./timing { Seconds, Totals }

pub data Entry {
  number: Int,
  start: Seconds,
  played: Played,
  visit: Visit?,  // none before the first section
  cues: List<Cue>,
}

// One stay in a section, which lasts until a jump or another section. `number` counts the stays in
// sections of that name.
pub data Visit { name: Text, number: Int }

pub type Timeline { player: Player, totals: Totals, visits: Visits, listener: Listener }

pub fn Timeline.new(plan: Plan) -> Timeline {
  Timeline { player: Player(plan), totals: Totals(), visits: Visits {}, listener: Listener() }
}

pub Timeline is Iterator {
  fn next(edit self) -> Entry? {
    played = try @player.next_bar()
    start = copy @totals.time
    @totals.add_bar(played.setting.meter, played.setting.tempo)
    Entry {
      number: @totals.bars,
      start,
      visit: @visits.enter(played),
      cues: @listener.hear(played.pieces),
      played,
    }
  }
}

type Visits { current: Section? = none, counts: Map<Target, Int> = Map() }

fn Visits.enter(edit self, played: Played) -> Visit? {
  is_new = played.setting.section != @current or not played.jumps.is_empty()
  @current = played.setting.section
  section = try played.setting.section
  edit count = @counts.get_or_insert(marks.parse_target(section.name), 0)
  if is_new { count += 1 }
  Visit { name: section.name, number: count }
}
