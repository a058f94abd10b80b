// Adds to each played bar what depends on the bars before it, such as its number and its time.
import ./cues { Cue, Listener }
import ./directions { Jump }
import ./marks { Target }
import ./player { Played, Player }
import ./settings { Section }
import ./song { Song }
import ./timing { Seconds, Totals }

pub data Entry {
  number: Int,
  start: Seconds,
  played: Played,
  visit: Visit?,  // none before the first section
  cues: List<Cue>,
}

// One stay in a section, which lasts until a jump or another section. `number` counts the stays in
// sections of that name.
pub data Visit { name: Text, number: Int }

pub fn each_bar<E>(song: Song, jumps: [Jump], handle: fn(Entry) fails E) {
  var player = Player(song, jumps), totals = Totals(), visits = Visits {}, listener = Listener()
  while player.next_bar(song) is some(played) {
    handle(Entry {
      number: totals.bars + 1,
      start: copy totals.time,
      played,
      visit: visits.enter(played),
      cues: listener.hear(played.pieces),
    })

    totals.add_bar(played.setting.meter, played.setting.tempo)
  }
}

type Visits { current: Section? = none, counts: Map<Target, Int> = Map() }

fn Visits.enter(edit self, played: Played) -> Visit? {
  is_new = played.setting.section != @current or not played.jumps.is_empty()
  @current = played.setting.section
  section = try played.setting.section
  edit count = @counts.get_or_insert(marks.parse_target(section.name), 0)
  if is_new { count += 1 }
  Visit { name: section.name, number: count }
}
