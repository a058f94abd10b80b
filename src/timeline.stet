// Adds to each played bar what depends on the bars before it, such as its number and its time.
import ./cues { Cue, Listener }
import ./directions { Plan }
import ./marks
import ./performance { Played }
import ./player { Player }
import ./settings { Section }
import ./timing { Fraction, Seconds, Totals }

pub data Entry {
  number: Int,
  start: Seconds,
  played: Played,
  visit: Visit?,  // none before the first section
  cues: List<Cue>,
}

// One stay in a section, which lasts until a jump or another section. `number` counts the stays in
// sections of that name.
pub data Visit { name: Text, number: Int }

spec fn length_of(bars: [Played]) -> Fraction {
  last = bars.last() else return Fraction { top: 0, bottom: 1 }
  length = timing.seconds_per_bar(last.setting.meter, last.setting.tempo)
  length_of(bars[..bars.size - 1]).plus(length)
}

pub spec fn is_total_of(totals: Totals, bars: [Played]) -> Bool {
  totals.bars == bars.size
    and totals.beats == bars.sum(played => played.setting.meter.beats)
    and totals.time.is_exactly(length_of(bars))
}

// Its number, its time and its cues come from all the bars that were played before it.
pub spec fn Entry.follows(self, earlier: [Played]) -> Bool {
  @number == earlier.size + 1
    and @start.is_exactly(length_of(earlier))
    and cues.are_cues(@cues, earlier.map(played => played.pieces), @played.pieces)
}

pub type Timeline {
  pub readonly player: Player,
  totals: Totals,
  visits: Visits,
  listener: Listener,
}
  claim is_total_of(@totals, @player.so_far)
  claim @listener.heard == @player.so_far.map(played => played.pieces)

pub fn Timeline.new(plan: Plan) -> Timeline {
  claim result.player.plan == plan and result.player.so_far == []

  Timeline { player: Player(plan), totals: Totals(), visits: Visits {}, listener: Listener() }
}

pub Timeline is Iterator {
  fn next(edit self) -> Entry? {
    claim @player.plan == old @player.plan
    claim if result is some(entry) {
      @player.so_far == old @player.so_far + [entry.played] and entry.follows(old @player.so_far)
    } else {
      @player.so_far == old @player.so_far and performance.is_whole(@player.so_far, @player.plan)
    }

    played = try @player.next_bar()
    start = copy @totals.time
    @totals.add_bar(played.setting.meter, played.setting.tempo)
    Entry {
      number: @totals.bars,
      start,
      visit: @visits.enter(played),
      cues: @listener.hear(played.pieces),
      played,
    }
  }
}

type Visits { current: Section? = none, counts: Map<Text, Int> = Map() }

fn Visits.enter(edit self, played: Played) -> Visit? {
  is_new = played.setting.section != @current or not played.jumps.is_empty()
  @current = played.setting.section
  section = try played.setting.section
  edit count = @counts.get_or_insert(marks.name_key(section.name), 0)
  if is_new { count += 1 }
  Visit { name: section.name, number: count }
}
