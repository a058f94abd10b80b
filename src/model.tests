// A slow model of the rules in README.md and NOTES.md, which calls none of the program. It follows
// the directions through a song whose repeats are already written out.
import ./composer { Composition, Direction, Line, Meter, Pass, Slot, Tempo, has_bars, label }

pub type Outcome =
  | rows(List<Row>)
  | endless(List<Text>)   // a line for each jump of the loop
  | misses_way_out(Text)  // the mark whose "al" names nothing that it goes back over
  | split_recall(Text)    // the recall whose section is partly in a longer repeat's ending
  | skipped(Text)         // the first direction that's come to, but never in its last slot

// A bar of the whole chart.
pub data Row {
  number: Int,
  slot: Slot,
  pieces: List<Text>,
  start: Int,  // in ticks
  meter: Meter,
  tempo: Tempo,
  jumps: List<Text>,
  visit: Visit?,
  cues: List<Text>,
}

pub data Visit { line: Size, name: Text, number: Int }

// Every bar in the composer's meters and tempos lasts a whole number of these.
const ticks_per_second = 70 * 97 * 120

// `from` and `to` are slots, and `label` is the line of the mark that it leads to.
data Jump { from: Int, to: Int, direction: Direction, label: Int? }

pub fn perform(song: Composition) -> Outcome {
  for at, line in song.lines {
    if line.content is :recall(_) and is_split(song, at) { return :split_recall(mark(song, at)) }
  }

  jumps = find_jumps(song)
  var rows = List<Row>(), taken = List<Jump>(), since_bar = List<Text>(), at = 0
  var reached = Set<Int>()
  while song.slots.get(at) is some(slot) {
    reached.add(at)
    if jumps.first_where(jump => jump.from == at) is some(jump) and is_taken(jump, jumps, taken) {
      taken.push(jump)
      if closed_loop(jumps, taken) is some(cycle) {
        return :endless(cycle.map(one => blame(song, one)))
      }

      since_bar.push(song.lines[slot.line].text)
      at = jump.to
      continue
    }

    for bar in bars_at(song, slot) {
      rows.push(next_row(song.lines[..slot.line + 1], rows, bar, replace(edit since_bar, [])))
    }

    at += 1
  }

  for jump in jumps {
    if jump.direction.until is not none and not jumps.any(out => awaited(out, jumps).has(jump)) {
      return :misses_way_out(mark(song, song.slots[jump.from].line))
    }
  }

  for line in 0..song.lines.size {
    jump = jumps.first_where(one => song.slots[one.from].line == line) else continue
    if not reached.has(jump.from) and reached.any(slot => song.slots[slot].line == line) {
      return :skipped(mark(song, line))
    }
  }

  :rows(rows)
}

fn bars_at(song: Composition, slot: Slot) -> List<Slot> {
  match song.lines[slot.line].content {
    :bar(_) => [slot]
    :recall(_) => {
      // A repeat that's ignored gives each bar just the first time round.
      all = recalled(song, slot.line)
      all
        .filter(one => all.first_where(other => other.line == one.line)?.ignored == one.ignored)
        .map(one => Slot { line: one.line, passes: slot.passes + one.own })
    }
    else => []
  }
}

// A bar's slot, with the passes of its section's own repeats set apart from the others.
data Recalled { line: Size, own: List<Pass>, ignored: List<Pass> }

// Every slot of the bars that the line `recall` names.
fn recalled(song: Composition, recall: Size) -> List<Recalled> {
  var bars = List<Size>(), is_named = false
  for at, line in song.lines[..recall] {
    if line.content is :section(_) {
      is_named = label(line) == label(song.lines[recall])
      if is_named { bars.clear() }
    }

    if is_named and line.content is :bar(_) { bars.push(at) }
  }

  others = song.slots.filter(slot => has_bars(song.lines[slot.line]) and not bars.has(slot.line))
  longer = Set.of(others.flat_map(slot => slot.passes.map(pass => pass.repeat)))
  song.slots.filter(slot => bars.has(slot.line)).map(slot => Recalled {
    line: slot.line,
    own: slot.passes.filter(pass => not longer.has(pass.repeat)),
    ignored: slot.passes.filter(pass => longer.has(pass.repeat)),
  })
}

// On some pass, an ignored repeat's ending has one of the bars and lacks another.
fn is_split(song: Composition, recall: Size) -> Bool {
  all = recalled(song, recall)
  bars = Set.of(all.map(one => one.line))
  all
    .flat_map(one => one.ignored)
    .any(
      pass => pass.is_ending
        and Set.of(all.filter(one => one.ignored.has(pass)).map(one => one.line)) != bars
    )
}

// Each direction is heeded in its last slot.
fn find_jumps(song: Composition) -> List<Jump> {
  var jumps = List<Jump>()
  for from, slot in song.slots {
    :direction(direction) = song.lines[slot.line].content else continue
    if song.slots[from + 1..].any(later => later.line == slot.line) { continue }
    named = find_label(song.lines, slot.line, direction)
    to = if direction.target == "fine" {
      song.slots.size
    } else {
      landing(song, slot, next_bar(song.lines, named else 0), direction)
    }

    jumps.push(Jump { from, to, direction, label: named })
  }

  jumps
}

fn find_label(lines: [Line], from: Int, direction: Direction) -> Int? {
  named = List.filled_by(lines.size, at => at).filter(at => label(lines[at]) == direction.target)
  ahead = named.first_where(at => next_bar(lines, at) > from)
  if direction.kind != :return_to and ahead is some(next) { return next }
  try named.last_where(at => next_bar(lines, at) < from)
}

fn next_bar(lines: [Line], from: Int) -> Int {
  from + (lines[from..].find_where(has_bars) else panic("a bar follows"))
}

// The slot that a jump to the line `bar` lands on.
fn landing(song: Composition, from: Slot, bar: Int, direction: Direction) -> Int {
  var choices = List.filled_by(song.slots.size, at => at).filter(at => song.slots[at].line == bar)
  for depth in 0..song.slots[choices[0]].passes.size {
    passes = choices.map(at => song.slots[at].passes[depth])
    here = from.passes.get(depth)
    near = passes.last_where(
      pass => here is some(now)
        and pass.repeat == now.repeat
        and (pass.number == now.number
          or (pass.number < now.number and direction.kind == :return_to))
    )
    is_first_bar = next_bar(song.lines, passes[0].repeat) == bar
    chosen = if is_first_bar { passes[0] } else { near else passes[passes.size - 1] }
    choices.retain(at => song.slots[at].passes[depth] == chosen)
  }

  choices[0]
}

fn Jump.goes_back(self) -> Bool { @to <= @from }

fn is_taken(jump: Jump, all: [Jump], taken: [Jump]) -> Bool {
  if jump.direction.kind == :return_to { return not taken.has(jump) }
  awaited(jump, all).is_empty() or is_owed(jump, all, taken)
}

// A jump that this way out waits for has been taken more lately than it has itself.
fn is_owed(out: Jump, all: [Jump], taken: [Jump]) -> Bool {
  returns = awaited(out, all)
  taken.last_where(jump => jump == out or returns.has(jump)) is some(latest) and latest != out
}

// The jumps back that a way out waits for.
fn awaited(out: Jump, all: [Jump]) -> List<Jump> {
  if out.direction.kind != :way_out or out.goes_back() { return [] }
  over = all.filter(other => other.to <= out.from < other.from)
  naming = over.filter(other => other.direction.until == out.direction.target)
  plain = over.filter(other => other.direction.until is none and other.from < out.to)
  if naming.is_empty() { plain.last_items(1) } else { naming }
}

// If a jump back comes round again with the same ways out owed, and no return has been used up
// since, nothing has changed.
fn closed_loop(all: [Jump], taken: [Jump]) -> List<Jump>? {
  latest = taken[taken.size - 1]
  if not latest.goes_back() { return none }
  for before in reverse 1..taken.size {
    if taken[before].direction.kind == :return_to { break }
    if taken[before - 1] == latest
        and all.all(out => is_owed(out, all, taken[..before]) == is_owed(out, all, taken)) {
      return taken[before..]
    }
  }

  none
}

fn mark(song: Composition, line: Int) -> Text {
  "{song.lines[line].text} (line {line + 1}, column 1)"
}

fn blame(song: Composition, jump: Jump) -> Text {
  destination = if jump.label is some(line) { mark(song, line) } else { "the top" }
  "{mark(song, song.slots[jump.from].line)} leads to {destination}"
}

// `above` ends with the bar, or with the recall that plays it.
fn next_row(above: [Line], earlier: [Row], slot: Slot, jumps: [Text]) -> Row {
  :bar(pieces) = above[slot.line].content else panic("a row is a bar")
  var meter = Meter.common, tempo = Tempo.usual, visit: Visit? = none
  for at, line in above {
    match line.content {
      :meter(written) if at < slot.line => meter = written
      :tempo(written) if at < slot.line => tempo = written
      :section(name) | :recall(name) => visit = Visit { line: at, name, number: 0 }
      else => {}
    }
  }

  if edit visit is some(entered) {
    so_far = earlier.last_where(row => row.is_in(entered.name))?.visit?.number else 0
    stays = jumps.is_empty() and earlier.last()?.visit?.line == entered.line
    entered.number = if stays { so_far } else { so_far + 1 }
  }

  var cues = List<Text>()
  for at, piece in pieces {
    if piece == "[fill]" { cues.push("* fill {cue(earlier, pieces[..at])}") }
    if piece == "[fill: toms]" { cues.push("* fill (toms) {cue(earlier, pieces[..at])}") }
  }

  start = earlier.sum(ticks)
  Row { number: earlier.size + 1, slot, pieces, start, meter, tempo, jumps, visit, cues }
}

fn Row.is_in(self, section: Str) -> Bool {
  @visit is some(visit) and visit.name.equals_no_case_ascii(section)
}

fn cue(earlier: [Row], before_fill: [Text]) -> Text {
  bars = earlier.map(row => sung(row.pieces)) + [sung(before_fill)]
  last = bars.find_last_where(words => not words.is_empty()) else return "before any words"
  first = bars[..last].find_last_where(words => words.is_empty()) else 0
  text = "after \"{bars[first..last + 1].flat_map(words => words).last_items(5).join(" ")}\""
  if earlier.size - last > 1 { "{text}, sung {earlier.size - last} bars earlier" } else { text }
}

fn sung(pieces: [Text]) -> List<Text> { pieces.filter(piece => piece.starts_with("w")) }

fn ticks(row: Row) -> Int {
  ticks_per_second * 60 / row.tempo.quarters_per_minute * 4 / row.meter.unit * row.meter.beats
}

fn clock(time: Int) -> Text {
  tenths = (time * 10 + ticks_per_second / 2) / ticks_per_second
  "{tenths / 600}:{(tenths / 10 % 60).zero_pad(2)}.{tenths % 10}"
}

// One end of a stretch.
pub type Point = bar(Int) | section(Text) | visit(Text, Int)

pub fn Point.option(self) -> Text {
  match self {
    :bar(number) => "{number}"
    :section(name) => name
    :visit(name, number) => "{name}:{number}"
  }
}

pub fn Point.names(self, row: Row) -> Bool {
  match self {
    :bar(number) => row.number == number
    :section(name) => row.is_in(name)
    :visit(name, number) => row.is_in(name) and row.visit?.number == number
  }
}

// The rows up to the end of the first bar or visit that `point` names.
pub fn up_to(rows: [Row], point: Point) -> List<Row>? {
  first = try rows.find_where(row => point.names(row))
  if point is :bar(_) { return rows[..first + 1] }
  rows[..first + rows.count(row => row.visit == rows[first].visit)]
}

pub fn chart(rows: [Row], is_compact: Bool = false) -> Text {
  groups: List<List<Row>> = if is_compact { runs(rows) } else { rows.map(row => [row]) }
  headings: List<List<Text>> = [["Bar", "Time", "Meter", "Tempo", "Pass"]]
  columns = aligned(headings + groups.map(group => cells(group)))
  margin = " ".repeat(columns[0].size + 2)
  var text = "{columns[0]}Words\n"
  for at, group in groups {
    row = group[0]
    if at > 0 {
      text.add(row.jumps.map(jump => "{margin}-> {jump}\n").join(""))
    }

    if row.visit != groups.get(at - 1)?.first()?.visit { text.add("\n{heading(row.visit)}") }
    pieces = row.pieces.map(piece => if piece.starts_with("[") { "[FILL]" } else { piece })
    words = if group.size > 1 { "({group.size} bars)" } else { pieces.join(" ") }
    text.add("{columns[at + 1]}{words}\n")
    for remark in row.cues { text.add("{margin}{remark}\n") }
  }

  bars = if rows.size == 1 { "1 bar" } else { "{rows.size} bars" }
  "{text}\nTotal: {bars}, {rows.sum(row => row.meter.beats)} beats, {clock(rows.sum(ticks))}\n"
}

// The bars of each row of a compact chart.
fn runs(rows: [Row]) -> List<List<Row>> {
  var groups = List<List<Row>>()
  for at, row in rows {
    if at == 0 or not are_in_one_run(rows[at - 1], row) { groups.push([]) }
    groups[groups.size - 1].push(row)
  }

  groups
}

fn are_in_one_run(before: Row, after: Row) -> Bool {
  sung(before.pieces + after.pieces).is_empty()
    and (before.cues + after.cues).is_empty()
    and after.jumps.is_empty()
    and (before.visit, before.meter, before.tempo) == (after.visit, after.meter, after.tempo)
}

fn cells(group: [Row]) -> List<Text> {
  row = group[0]
  numbers = if group.size > 1 {
    "{row.number}-{group[group.size - 1].number}"
  } else {
    "{row.number}"
  }

  all_passes = group.map(one => one.slot.passes.map(pass_text).join(", "))
  passes = if Set.of(all_passes).size == 1 { all_passes[0] } else { "" }
  [numbers, clock(row.start), "{row.meter.beats}/{row.meter.unit}", row.tempo.text, passes]
}

fn pass_text(pass: Pass) -> Text {
  "{if pass.is_ending { "ending " } else { "" }}{pass.number} of {pass.times}"
}

fn aligned(grid: [List<Text>]) -> List<Text> {
  var lines = List<Text>.filled(grid.size, "")
  for column in 0..grid[0].size {
    width = grid.map(texts => texts[column].size).max() else 0
    for at, texts in grid { lines[at].add("{texts[column].pad_start(width)}  ") }
  }

  lines
}

fn heading(visit: Visit?) -> Text {
  Visit { name, number, .. } = visit else return ""
  if number == 1 { return "{name}\n" }
  suffix = if number / 10 % 10 == 1 {
    "th"
  } else {
    ["th", "st", "nd", "rd"].get(number % 10) else "th"
  }

  "{name} ({number}{suffix} time)\n"
}

pub fn warning(song: Composition, rows: [Row]) -> Text {
  var unplayed = List<Text>()
  for at, line in song.lines {
    if has_bars(line) and not rows.any(row => row.slot.line == at or row.visit?.line == at) {
      unplayed.push("{at + 1}")
    }
  }

  if unplayed.is_empty() { return "" }
  noun = if unplayed.size == 1 { "line" } else { "lines" }
  "roadmap: warning: bars on {noun} {unplayed.join(", ")} are never played\n"
}

fn has_nested_ending(row: Row) -> Bool { row.slot.passes.count(pass => pass.is_ending) > 1 }

test "the generated songs often have each thing that the model is there to check" {
  outcomes = List.filled_by(200, seed => perform(composer.compose(u64(seed), 4)))
  charts = outcomes.filter_map(outcome => if outcome is :rows(rows) { some(rows) } else { none })
  expect charts.size >= 100
  expect outcomes.count(outcome => outcome is :endless(jumps) and jumps.size > 1) >= 3
  expect outcomes.count(outcome => outcome is :misses_way_out(_)) >= 3
  expect outcomes.count(outcome => outcome is :skipped(_)) >= 3
  expect charts.count(rows => rows.any(has_nested_ending)) >= 10
  for text in ["[D.C.", "[D.S.", " al ", "[to ", "[go to "] {
    expect charts.count(rows => rows.any(row => row.jumps.any(jump => jump.contains(text)))) >= 5
  }
}

fn Row.is_recalled(self) -> Bool { @visit is some(visit) and visit.line > @slot.line }

test "the generated songs often have recalls, among repeats, endings and jumps" {
  outcomes = List.filled_by(200, seed => perform(composer.compose(u64(seed), 4, has_recalls: true)))
  recalls = outcomes.filter_map(outcome => match outcome {
    :rows(rows) => some(rows.filter(row => row.is_recalled()))
    else => none
  })

  expect outcomes.count(outcome => outcome is :split_recall(_)) >= 5
  expect recalls.count(rows => not rows.is_empty()) >= 40
  expect recalls.count(rows => rows.any(has_nested_ending)) >= 5
  expect recalls.count(rows => rows.any(row => not row.jumps.is_empty())) >= 5
}

test "the generated quiet songs often have runs, and each thing that ends one" {
  charts = List
    .filled_by(
      200,
      seed => perform(composer.compose(u64(seed), 4, has_recalls: true, is_quiet: true)),
    )
    .filter_map(outcome => if outcome is :rows(rows) { some(runs(rows)) } else { none })
  long = charts.flat_map(groups => groups.filter(group => group.size > 1))
  expect long.count(run => cells(run)[4] != "") >= 20
  expect long.count(run => run.any(row => row.slot.passes != run[0].slot.passes)) >= 20
  expect long.count(run => run[0].is_recalled()) >= 20

  // Each pair is a run's last bar, and a bar with no words and no fill that comes straight after.
  var ends = List<(Row, Row)>()
  for groups in charts {
    for at in 1..groups.size {
      (before, next) = (groups[at - 1], groups[at][0])
      if before.size > 1 and sung(next.pieces).is_empty() and next.cues.is_empty() {
        ends.push((before[before.size - 1], next))
      }
    }
  }

  expect ends.count(((a, b)) => a.visit != b.visit) >= 5
  expect ends.count(((_, b)) => not b.jumps.is_empty()) >= 5
  expect ends.count(((a, b)) => a.visit == b.visit and a.tempo == b.tempo and a.meter != b.meter)
    >= 5
  expect ends.count(((a, b)) => a.visit == b.visit and a.meter == b.meter and a.tempo != b.tempo)
    >= 5
}
