// Makes up songs for the tests, and calls none of the program. It starts from a song's structure,
// and writes both its sheet and the list of its lines with every repeat written out.
import random { Rng }

// Each bar and each mark has a line of the sheet to itself.
pub data Line { text: Text, content: Content }

pub type Content =
  | bar(List<Text>)
  | section(Text)
  | recall(Text)  // the name, as the written section has it
  | segno
  | meter(Meter)
  | tempo(Tempo)
  | direction(Direction)
  | sign  // of a repeat or an ending

// `target` is "top", "segno", "fine" or a section's name in lower case, and so is `until`.
pub data Direction { kind: Kind, target: Text, until: Text? = none }

pub type Kind = return_to | go_to | way_out

pub table Meter | beats: Int | unit: Int {
  common        | 4          | 4
  waltz         | 3          | 4
  seven         | 7          | 8
}

pub table Tempo | text: Str | quarters_per_minute: Int {
  slow          | "70"      | 70
  odd           | "97"      | 97
  usual         | "120"     | 120
  dotted        | "3/8=40"  | 60
}

// A line of the written-out song. Its `passes` go from the outside in.
pub data Slot { line: Size, passes: List<Pass> }

// A repeat is known by the line that it starts on.
pub data Pass { repeat: Size, number: Int, times: Int, is_ending: Bool }

pub data Composition { lines: List<Line>, slots: List<Slot> }

pub fn Composition.sheet(self) -> Text { @lines.map(line => line.text).join("\n") }

pub type Length = Int where 1 <= it <= 5

// Most of a quiet song's bars have no words and no fill.
pub fn compose(
  seed: u64,
  length: Length,
  has_recalls: Bool = false,
  is_quiet: Bool = false,
) -> Composition {
  var composer = Composer { rng: random.new(seed), has_recalls, is_quiet }, slots = List<Slot>()
  for _ in 0..length { slots.append(composer.phrase(Room {})) }
  composer.write_directions()
  composer.drop_double_bars()
  Composition { lines: composer.lines, slots }
}

const section_names: List<Text> = ["Verse", "VERSE", "Chorus", "Coda", "Coda 2"]

const ending_sets: List<List<List<Int>>> = [
  [[1]],
  [[1], [2]],
  [[1], [2]],
  [[1, 2], [3]],
  [[1], [2], [3]],
  [[1, 3], [2], [4]],
  [[1, 3], [2, 4]],
]

// What a phrase may hold. `next_ending` is the first pass of the next ending on the page.
data Room { depth: Int = 0, has_endings: Bool = true, next_ending: Int = 1 }

const max_depth = 3

type Composer {
  rng: Rng,
  has_recalls: Bool,
  is_quiet: Bool,
  lines: List<Line> = [],
  is_section_empty: Bool = false,
  is_in_recall: Bool = false,  // so the next bar needs a section's name
  gaps: List<Size> = [],  // the lines that are kept for directions, until every label is known
  kept_signs: List<Size> = [],  // the lines that keep a repeat from taking an outer one's ending
}

fn Composer.pick<T: Copy>(edit self, choices: [T]) -> T { choices[@rng.below(choices.size)] }

fn Composer.write(edit self, text: Str, content: Content = :sign) -> Slot {
  @lines.push(Line { text, content })
  Slot { line: @lines.size - 1, passes: [] }
}

fn Composer.phrase(edit self, room: Room) -> List<Slot> {
  if room.depth == 0 and @rng.chance(0.1) { return @repeated_section() }
  if @recall() is some(slots) { return slots }
  if @rng.chance(0.4) and not @is_section_empty { @section() }
  before = @gap(0.03)
  is_repeat = @rng.below(max_depth + 3) < max_depth - room.depth
  slots = if is_repeat { @repeat(room) } else { @bar() }
  before + slots + @gap(if room.depth == 0 { 0.35 } else { 0.05 })
}

fn Composer.gap(edit self, chance: F64) -> List<Slot> {
  if not @rng.chance(chance) { return [] }
  @gaps.push(@lines.size)
  [@write("")]
}

fn Composer.phrases(edit self, room: Room) -> List<Slot> {
  first = @phrase(room)
  if @rng.chance(0.4) { first + @phrase(room) } else { first }
}

fn Composer.section(edit self) {
  name = @pick(section_names)
  _ = @write("[{name}]", :section(name))
  @is_section_empty = true
  @is_in_recall = false
}

// Now and then, if there's a section to recall.
fn Composer.recall(edit self) -> List<Slot>? {
  if not @has_recalls or @is_section_empty or not @rng.chance(0.3) { return none }
  sections = @lines.filter(line => line.content is :section(_))
  key = try label(try @rng.choice(sections))
  :section(name) = (try sections.last_where(line => label(line) == key)).content else return none
  @marks_before_bar()
  times = @pick([1, 1, 2])
  count: Text = if times == 1 {
    ""
  } else {
    @pick([" x2", " 2x", " ×2", " x 2", " 2 times", " twice"])
  }

  start: Text = @pick(["", "", "repeat ", "repeat the ", "section "])
  slot = @write("[{start}{key}{count}]", :recall(name))
  @is_in_recall = true
  slots = if times == 1 { [slot] } else { written_out(slot.line, times, [slot], []) }
  slots + @gap(0.25)
}

fn Composer.marks_before_bar(edit self) {
  meter = @pick(Meter.all)
  tempo = @pick(Tempo.all)
  if @rng.chance(0.3) { _ = @write("[{meter.beats}/{meter.unit}]", :meter(meter)) }
  if @rng.chance(0.3) { _ = @write("[tempo {tempo.text}]", :tempo(tempo)) }
  if @rng.chance(0.15) { _ = @write("[segno]", :segno) }
}

fn Composer.bar(edit self) -> List<Slot> {
  if @is_in_recall { @section() }
  @marks_before_bar()
  var pieces = List<Text>()
  for index in 0..@pick([1, 1, 2, 3, 8]) {
    word = "w{@lines.size + 1}-{index}"
    others: List<Text> = ["-", "%", "/.", "[fill]", "[fill: toms]"]
    pieces.push(if @rng.chance(0.5) { word } else { @pick(others) })
  }

  if @is_quiet and @rng.chance(0.7) { pieces = [@pick(["-", "%", "/.", "…"])] }
  @is_section_empty = false
  bar: List<Slot> = [@write("{pieces.join(" ")} |", :bar(pieces))]
  bar + @gap(0.15)
}

// A repeat with no start sign.
fn Composer.repeated_section(edit self) -> List<Slot> {
  start = @lines.size
  @section()
  body = @bar()
  _ = @write(@pick(["[repeat twice]", ":|", "x2"]))
  written_out(start, 2, body, [])
}

data Ending { passes: List<Int>, slots: List<Slot> }

fn Composer.repeat(edit self, outside: Room) -> List<Slot> {
  room = Room { ..outside, depth: outside.depth + 1 }
  start = @write("|:").line
  if not room.has_endings or @rng.chance(0.4) {
    slots = @phrases(room)
    times = @pick([2, 3])
    _ = @write(if times == 2 { ":|" } else { ":|x3" })
    return written_out(start, times, slots, [])
  }

  body = @phrases(Room { ..room, next_ending: 1 })
  set = @pick(ending_sets)
  highest = set.sum(passes => passes.size)
  has_extra_pass = highest == 1 or @rng.chance(0.25)
  times = if has_extra_pass { highest + 1 } else { highest }
  is_counted_early = @rng.chance(0.3)
  var endings = List<Ending>(), covered = 0, could_be_last = false
  for index, passes in set {
    if index > 0 {
      _ = @write(if index == 1 and is_counted_early { ":|x{times}" } else { ":|" })
    }

    _ = @write("[{passes.map(pass => "{pass}").join(",")}.]")
    covered += passes.size
    could_be_last = index > 0 and passes == [covered] and (covered == times or not is_counted_early)
    is_last = index == set.size - 1
    inside = if is_last { room } else { Room { ..room, next_ending: set[index + 1][0] } }
    slots = if could_be_last { @short_ending(inside, is_last) } else { @phrases(inside) }
    endings.push(Ending { passes, slots })
  }

  runs_on = could_be_last and @rng.chance(0.8)
  if room.next_ending > highest { @kept_signs.push(@lines.size) }
  _ = @write(if has_extra_pass { ":|" } else if runs_on { "||" } else { ":|x{times}" })
  written_out(start, times, body, endings)
}

// An ending that could be the last stops at a section or a |: after its first bar, unless the next
// ending on the page is its own repeat's.
fn Composer.short_ending(edit self, room: Room, is_last: Bool) -> List<Slot> {
  if not is_last and @rng.chance(0.5) { return @phrases(Room { ..room, has_endings: false }) }
  if @recall() is some(slots) { return slots }
  first = if room.depth < max_depth and @rng.chance(0.3) { @repeat(room) } else { @bar() }
  if @rng.chance(0.3) and not @is_in_recall { first + @bar() } else { first }
}

fn written_out(repeat: Size, times: Int, body: [Slot], endings: [Ending]) -> List<Slot> {
  var slots = List<Slot>()
  for number in 1..=times {
    pass = Pass { repeat, number, times, is_ending: false }
    slots.append(within(pass, body))
    for ending in endings {
      if ending.passes.has(number) {
        slots.append(within(Pass { ..pass, is_ending: true }, ending.slots))
      }
    }
  }

  slots
}

fn within(pass: Pass, slots: [Slot]) -> List<Slot> {
  outer: List<Pass> = [pass]
  slots.map(slot => Slot { line: slot.line, passes: outer + slot.passes })
}

fn Composer.write_directions(edit self) {
  for at in copy @gaps {
    direction = @direction(at)
    @lines[at] = Line { text: "[{@spell(direction)}]", content: :direction(direction) }
  }
}

fn Composer.direction(edit self, at: Size) -> Direction {
  kind = @pick([Kind.return_to, :return_to, :return_to, :way_out, :way_out, :go_to])
  bars_end = @lines[..at].find_last_where(has_bars)
  behind = if bars_end is some(end) { @lines[..end + 1].filter_map(label) + ["top"] } else { [] }
  ahead = @lines[at..].filter_map(label) + ["fine"]
  goes_back = kind == :return_to or @rng.chance(if kind == :go_to { 0.5 } else { 0.05 })
  if behind.is_empty() or not goes_back {
    return Direction { kind: if kind == :go_to { kind } else { :way_out }, target: @pick(ahead) }
  }

  ways_out = @lines[..at].filter_map(line => match line.content {
    :direction(Direction { kind: :way_out, target, .. }) => some(target)
    else => none
  })

  has_until = kind != :way_out and not ways_out.is_empty() and @rng.chance(0.4)
  Direction { kind, target: @pick(behind), until: if has_until { @pick(ways_out) } else { none } }
}

fn Composer.spell(edit self, direction: Direction) -> Text {
  jump: Text = match (direction.kind, direction.target[..]) {
    (:return_to, "top") => @pick(["D.C.", "da capo", "return to the top"])
    (:return_to, "segno") => @pick(["D.S.", "dal segno", "return to segno"])
    (:return_to, name) => "return to the {name}"
    (:go_to, name) => "go to {name}"
    (:way_out, "fine") => "Fine"
    (:way_out, name) => "to {name}"
  }

  if direction.until is some(until) { "{jump} al {until}" } else { jump }
}

pub fn has_bars(line: Line) -> Bool { line.content is :bar(_) | :recall(_) }

// The name by which a direction can lead to this line.
pub fn label(line: Line) -> Text? {
  match line.content {
    :section(name) | :recall(name) => name.lower_ascii()
    :segno => "segno"
    else => none
  }
}

// A last ending needs no || before a section, a repeat, an ending or the end of the sheet.
fn Composer.drop_double_bars(edit self) {
  var is_needed = false
  for at, edit line in reverse @lines {
    if line.text == "||" and not is_needed and not @kept_signs.has(at) and @rng.chance(0.8) {
      line.text = ""
    } else {
      is_start = line.content is :sign and (line.text == "|:" or line.text.starts_with("["))
      is_needed = not is_start and line.content is not :section(_) | :recall(_)
    }
  }
}
