// A slow model of README.md's rules, which calls none of the program. It starts from a song's
// structure and not its text, writes every repeat out in a list, and then follows the directions.

pub data BarPlan {
  meter: Meter?,
  tempo: Tempo?,
  is_sung: Bool,
  has_fill: Bool,
  direction: Direction?,
}

pub table Meter | beats: Int | unit: Int {
  common        | 4          | 4
  waltz         | 3          | 4
  seven         | 7          | 8
}

pub table Tempo | per_minute: Int {
  slow          | 70
  odd           | 97
  usual         | 120
}

// Every bar in those meters and tempos lasts a whole number of these.
const ticks_per_second = 70 * 97 * 120

// A direction picks a bar, since each bar is written as a section of its own.
pub type Direction = return_to(u8) | go_to(u8) | way_out(u8) | fine

pub type Phrase = single(BarPlan) | twice(BarPlan, BarPlan)

pub type Block =
  | plain(Phrase)
  | three_times(Phrase, Phrase)
  | two_endings(Phrase, Phrase, BarPlan)
  | three_endings(Phrase, Phrase, Phrase, BarPlan)

// A bar of the written-out song. Its `passes` go from the outside in.
data Slot { bar: Size, passes: List<Pass> }
data Pass { first_bar: Size, number: Int }

pub type Model { pub readonly sheet: Text, bars: List<BarPlan>, slots: List<Slot> }

pub fn Model.new(blocks: [Block]) -> Model {
  var model = Model { sheet: "", bars: [], slots: [] }
  for block in blocks {
    slots = model.write_block(block)
    model.slots.append(slots)
  }

  // A direction can't be written until the number of bars is known.
  for bar in 0..model.bars.size {
    model.sheet = model.sheet.replace("<{bar}>", model.direction_text(bar))
  }

  model
}

fn Model.write_block(edit self, block: Block) -> List<Slot> {
  match block {
    :plain(phrase) => @write_phrase("", phrase, "")
    :three_times(a, b) => {
      start = @write_phrase("|:", a, "")
      body = start + @write_phrase("", b, ":|x3")
      repeated([body, body, body])
    }
    :two_endings(a, b, c) => {
      body = @write_phrase("|:", a, "")
      first = @write_phrase("[1.]", b, ":|")
      second = @write_phrase("[2.]", :single(c), "||")
      repeated([body + first, body + second])
    }
    :three_endings(a, b, c, d) => {
      body = @write_phrase("|:", a, "")
      odd = @write_phrase("[1,3.]", b, ":|")
      second = @write_phrase("[2.]", c, ":|")
      fourth = @write_phrase("[4.]", :single(d), "")
      repeated([body + odd, body + second, body + odd, body + fourth])
    }
  }
}

fn Model.write_phrase(edit self, before: Str, phrase: Phrase, after: Str) -> List<Slot> {
  match phrase {
    :single(plan) => [@write_bar(before, plan, after)]
    :twice(a, b) => {
      first = @write_bar("{before} |:", a, "")
      second = @write_bar("", b, ":| {after}")
      repeated([[first, second], [first, second]])
    }
  }
}

fn Model.write_bar(edit self, before: Str, plan: BarPlan, after: Str) -> Slot {
  bar = @bars.size
  @bars.push(plan)
  @sheet.add("{before} [section s{bar}] ")
  if plan.meter is some(meter) { @sheet.add("[{meter.beats}/{meter.unit}] ") }
  if plan.tempo is some(tempo) { @sheet.add("[tempo {tempo.per_minute}] ") }
  @sheet.add(if plan.is_sung { "w{bar}" } else { "-" })
  if plan.has_fill { @sheet.add(" [fill]") }
  @sheet.add(" <{bar}> |\n{after}\n")
  Slot { bar, passes: [] }
}

fn repeated(passes: [List<Slot>]) -> List<Slot> {
  var slots = List<Slot>()
  for index, pass in passes {
    outer: List<Pass> = [Pass { first_bar: pass[0].bar, number: index + 1 }]
    slots.append(pass.map(slot => Slot { bar: slot.bar, passes: outer + slot.passes }))
  }

  slots
}

// The bar that `bar`'s direction leads to, or none for the end.
fn Model.target(self, bar: Size) -> Size? {
  match try @bars[bar].direction {
    :return_to(pick) => Int(pick) % (bar + 1)
    :go_to(pick) | :way_out(pick) => (bar + 1 + Int(pick)) % @bars.size
    :fine => none
  }
}

fn Model.direction_text(self, bar: Size) -> Text {
  direction = @bars[bar].direction else return ""
  target = @target(bar) else return "[fine]"
  match direction {
    :return_to(_) => "[return to s{target}]"
    :go_to(_) => "[go to s{target}]"
    else => "[to s{target}]"
  }
}

// The slot that a jump from the slot `from` lands on.
fn Model.landing(self, from: Size) -> Int {
  target = @target(@slots[from].bar) else return @slots.size
  var choices = List.filled_by(@slots.size, at => at).filter(at => @slots[at].bar == target)
  for depth in 0..@slots[choices[0]].passes.size {
    passes = choices.map(at => @slots[at].passes[depth])
    var chosen = passes[passes.size - 1]
    if @slots[from].passes.get(depth) is some(current) and passes.has(current) { chosen = current }
    if passes[0].first_bar == target { chosen = passes[0] }
    choices.retain(at => @slots[at].passes[depth] == chosen)
  }

  choices[0]
}

data Jump { from: Int, to: Int, direction: Direction }

// Each direction is heeded after its bar's last slot.
fn Model.jumps(self) -> List<Jump> {
  var jumps = List<Jump>()
  for from, slot in @slots {
    direction = @bars[slot.bar].direction else continue
    if @slots[from + 1..].any(later => later.bar == slot.bar) { continue }
    jumps.push(Jump { from, to: @landing(from), direction })
  }

  jumps
}

fn is_taken(jump: Jump, all: [Jump], taken: [Jump]) -> Bool {
  match jump.direction {
    :return_to(_) => not taken.has(jump)
    :go_to(_) => true
    :way_out(_) | :fine => {
      awaited = all.last_where(other => other.to <= jump.from < other.from < jump.to)
      awaited is none or awaited == taken.last_where(other => other.to <= other.from)
    }
  }
}

// The bars in playing order, or none if there are more jumps than a song that ends could have.
pub fn Model.order(self) -> List<Size>? {
  jumps = @jumps()
  var order = List<Size>(), taken = List<Jump>(), at = 0
  while at < @slots.size {
    if taken.size > 2 * jumps.size * jumps.size { return none }
    order.push(@slots[at].bar)
    if jumps.first_where(jump => jump.from == at) is some(jump) and is_taken(jump, jumps, taken) {
      taken.push(jump)
      at = jump.to
    } else {
      at += 1
    }
  }

  order
}

// For each bar: its number, time, meter, tempo and section, and the cue for any fill.
pub fn Model.rows(self, order: [Size]) -> List<Text> {
  var rows = List<Text>(), ticks = 0
  for index, bar in order {
    meter = @meter(bar)
    cue = if @bars[bar].has_fill { "<{@cue(order[..index + 1])}>" } else { "" }
    rows.push(
      "{index + 1} {clock(ticks)} {meter.beats}/{meter.unit} {@tempo(bar).per_minute} s{bar} {cue}"
    )
    ticks += @ticks(bar)
  }

  rows
}

pub fn Model.total(self, order: [Size]) -> Text {
  bars = if order.size == 1 { "1 bar" } else { "{order.size} bars" }
  "Total: {bars}, {order.sum(bar => @meter(bar).beats)} beats, {clock(order.sum(bar => @ticks(bar)))}"
}

fn Model.meter(self, bar: Size) -> Meter {
  @bars[..bar + 1].filter_map(plan => plan.meter).last() else :common
}

fn Model.tempo(self, bar: Size) -> Tempo {
  @bars[..bar + 1].filter_map(plan => plan.tempo).last() else :usual
}

fn Model.ticks(self, bar: Size) -> Int {
  ticks_per_second * 60 / @tempo(bar).per_minute * 4 / @meter(bar).unit * @meter(bar).beats
}

fn clock(ticks: Int) -> Text {
  tenths = (ticks * 10 + ticks_per_second / 2) / ticks_per_second
  "{tenths / 600}:{(tenths / 10 % 60).zero_pad(2)}.{tenths % 10}"
}

fn Model.cue(self, heard: [Size]) -> Text {
  last = heard.find_last_where(bar => @bars[bar].is_sung) else return ""
  silence = heard[..last].find_last_where(bar => not @bars[bar].is_sung)
  first = if silence is some(at) { at + 1 } else { 0 }
  heard[first..last + 1].last_items(5).map(bar => "w{bar}").join(" ")
}
