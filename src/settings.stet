// The meter, tempo and section at each place on the page. They belong to the place and not to the
// player, so a jump can't carry the wrong ones along.
import ./marks { Mark }
import ./sheet { Item }
import ./timing { Meter, Tempo }

pub data Setting { meter: Meter = Meter {}, tempo: Tempo = Tempo {}, section: Section? = none }

// `at` is the position of the section's mark, which tells apart two sections of one name.
pub data Section { name: Text, at: Size }

// The last meter that's written in `items`.
pub spec fn written_meter(items: [Item]) -> Meter {
  last = items.last() else return Meter { beats: 4, unit: 4 }
  if last is :mark(Mark { meaning: :meter(meter), .. }) { return meter }
  written_meter(items[..items.size - 1])
}

// The last tempo that's written in `items`.
pub spec fn written_tempo(items: [Item]) -> Tempo {
  last = items.last() else return Tempo { per_minute: 120 }
  if last is :mark(Mark { meaning: :tempo(tempo), .. }) { return tempo }
  written_tempo(items[..items.size - 1])
}

pub spec fn is_as_written(setting: Setting, before: [Item]) -> Bool {
  setting.meter == written_meter(before) and setting.tempo == written_tempo(before)
}

// Returns the setting for each item.
pub fn find(items: [Item]) -> List<Setting> {
  claim result.size == items.size
  claim every at in 0..items.size { is_as_written(result[at], items[..at]) }

  var found = List<Setting>(), setting = Setting {}
  for at, item in items {
    found.push(setting)
    :mark(mark) = item else continue
    match mark.meaning {
      :meter(meter) => setting.meter = meter
      :tempo(tempo) => setting.tempo = tempo
      :section(name) => setting.section = Section { name, at }
      else => {}
    }
  }

  found
}
