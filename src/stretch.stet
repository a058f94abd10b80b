// Chooses a run of bars to practice.
import ./directions { Plan }
import ./marks
import ./performance { Played }
import ./timeline { Entry, Timeline }
import ./timing { Count }

// One end of a stretch: a bar's number, or a section and perhaps which visit to it.
pub type Point = bar(Count) | section(Text, Count?)

pub Point is Shown {
  fn text(self) -> Text {
    match self {
      :bar(number) => "{number}"
      :section(name, none) => name
      :section(name, some(visit)) => "{name}:{visit}"
    }
  }
}

pub Point is FromText {
  misfit = "has to be a bar from 1 up, or a section such as Chorus or Chorus:2"

  fn read(text: Str) -> Point? {
    if text.bytes.all(byte => byte.is_digit()) { return :bar(try marks.parse_positive(text)) }
    (name, some(visit)) = text.cut_last(':') else return :section(text, none)
    :section(name, try marks.parse_positive(visit))
  }
}

fn Point.includes(self, entry: Entry) -> Bool {
  match self {
    :bar(number) => entry.number == number
    :section(name, number) => entry.visit is some(visit)
      and (number is none or number == visit.number)
      and marks.name_key(name) == marks.name_key(visit.name)
  }
}

// Bar numbers, with both ends included. With no `last`, it runs to the end of the song.
pub data Stretch { first: Count, last: Count? }

pub data NotFound { point: Point, from_bar: Int }

pub fn NotFound.message(self) -> Text {
  what = if @point is :bar(_) { "bar" } else { "section" }
  text = "the chart has no {what} {@point}"
  if @from_bar == 1 { text } else { "{text} from bar {@from_bar} on" }
}

pub fn find(plan: Plan, from: Point?, to: Point?) -> Stretch {
  claim if succeeds and from is none { result.first == 1 }
  claim if succeeds and from is some(:bar(number)) { result.first == number }
  claim if succeeds and to is none { result.last is none }
  claim if succeeds and to is some(:bar(number)) { result.last == number }

  first = if from is some(point) { locate(plan, point, 1).first } else { 1 }
  last = if to is some(point) { locate(plan, point, first).last } else { none }
  Stretch { first, last }
}

// The first bar or visit that `point` names, leaving out anything before `from_bar`.
fn locate(plan: Plan, point: Point, from_bar: Int) -> Stretch {
  var timeline = Timeline(plan)
  while timeline.next() is some(start) {
    if start.number < from_bar or not point.includes(start) { continue }
    var last = start.number
    while timeline.next() is some(entry) and entry.visit == start.visit and point.includes(entry) {
      last = entry.number
    }

    return Stretch { first: start.number, last }
  }

  fail NotFound { point, from_bar }
}

// Goes through a stretch's bars.
pub type Excerpt { timeline: Timeline, stretch: Stretch, latest_number: Int }
  claim @latest_number == @timeline.player.so_far.size
  claim if @stretch.last is some(last) { @latest_number <= last }

pub spec fn Excerpt.is_of(self, plan: Plan, stretch: Stretch) -> Bool {
  @timeline.player.plan == plan and @stretch == stretch
}

// All of the song's bars up to here, including those before the stretch.
pub spec fn Excerpt.so_far(self) -> [Played] { @timeline.player.so_far }

pub spec fn Stretch.part_of(self, bars: [Played]) -> [Played] { bars[min(@first - 1, bars.size)..] }

// `bars` go from the song's start to the end of this stretch, or else to the end of the song.
pub spec fn Stretch.ends_with(self, bars: [Played], plan: Plan) -> Bool {
  performance.is_opening(bars, plan)
    and bars.size <= (@last else bars.size)
    and (@last == bars.size or performance.is_whole(bars, plan))
}

// It's the entry that follows from the song's first bars, which no stretch has any say in.
pub spec fn is_in_whole_chart(entry: Entry, bars: [Played], plan: Plan) -> Bool {
  performance.is_opening(bars, plan)
    and bars.last() == entry.played
    and entry.follows(bars[..bars.size - 1])
}

pub fn Excerpt.new(plan: Plan, stretch: Stretch) -> Excerpt {
  claim result.is_of(plan, stretch) and result.so_far() == []

  Excerpt { timeline: Timeline(plan), stretch, latest_number: 0 }
}

// The bars before the stretch are played too, unseen, so that its times and cues are the song's.
pub fn Excerpt.next(edit self) -> Entry? {
  spec plan = (old @timeline).player.plan
  claim @is_of(plan, old @stretch)
  claim if result is some(entry) {
    is_in_whole_chart(entry, @so_far(), plan)
      and @stretch.part_of(@so_far()) == @stretch.part_of((old self).so_far()) + [entry.played]
  } else {
    @stretch.ends_with(@so_far(), plan)
      and @stretch.part_of(@so_far()) == @stretch.part_of((old self).so_far())
  }

  // Once the stretch has begun, no bar is passed over.
  claim if (old self).so_far().size >= @stretch.first - 1 {
    @so_far()
      == if result is some(entry) {
        (old self).so_far() + [entry.played]
      } else {
        (old self).so_far()
      }
  }

  while @latest_number != @stretch.last and @timeline.next() is some(entry) {
    @latest_number = entry.number
    if entry.number >= @stretch.first { return entry }
  }

  none
}
