// Chooses a run of bars to practice.
import ./marks
import ./timeline { Entry, Timeline }
import ./timing { Count }

// One end of a stretch: a bar's number, or a section and perhaps which visit to it.
pub type Point = bar(Count) | section(Text, Count?)

pub Point is Shown {
  fn text(self) -> Text {
    match self {
      :bar(number) => "{number}"
      :section(name, none) => name
      :section(name, some(visit)) => "{name}:{visit}"
    }
  }
}

pub Point is FromText {
  misfit = "has to be a bar from 1 up, or a section such as Chorus or Chorus:2"

  fn read(text: Str) -> Point? {
    if text.bytes.all(byte => byte.is_digit()) { return :bar(try marks.parse_count(text)) }
    (name, some(visit)) = text.cut_last(':') else return :section(text, none)
    :section(name, try marks.parse_count(visit))
  }
}

fn Point.includes(self, entry: Entry) -> Bool {
  match self {
    :bar(number) => entry.number == number
    :section(name, number) => entry.visit is some(visit)
      and (number is none or number == visit.number)
      and marks.parse_target(name) == marks.parse_target(visit.name)
  }
}

// Bar numbers, with both ends included. With no `last`, it runs to the end of the song.
pub data Stretch { first: Int, last: Int? }

pub data NotFound { point: Point, from_bar: Int }

pub fn NotFound.message(self) -> Text {
  what = if @point is :bar(_) { "bar" } else { "section" }
  text = "the chart has no {what} {@point}"
  if @from_bar == 1 { text } else { "{text} from bar {@from_bar} on" }
}

pub fn find(timeline: Timeline, from: Point?, to: Point?) -> Stretch {
  first = if from is some(point) { locate(timeline, point, 1).first } else { 1 }
  last = if to is some(point) { locate(timeline, point, first).last } else { none }
  Stretch { first, last }
}

// The first bar or visit that `point` names, leaving out anything before `from_bar`.
fn locate(take timeline: Timeline, point: Point, from_bar: Int) -> Stretch {
  while timeline.next() is some(start) {
    if start.number < from_bar or not point.includes(start) { continue }
    var last = start.number
    while timeline.next() is some(entry) and entry.visit == start.visit and point.includes(entry) {
      last = entry.number
    }

    return Stretch { first: start.number, last }
  }

  fail NotFound { point, from_bar }
}

// The bars before the stretch are played too, unseen, so that its times and cues are the song's.
pub fn Stretch.each_bar<E>(self, take timeline: Timeline, handle: fn(Entry) fails E) {
  for entry in take timeline {
    if entry.number >= @first { handle(entry) }
    if entry.number == @last { return }
  }
}
