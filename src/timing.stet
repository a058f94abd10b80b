// Meters, tempos and exact totals. Time is a fraction of a second until it's printed, so that
// rounding never builds up.
import big { Integer }

pub type Count = Int where it >= 1

// A bar has `beats` beats, and `unit` of them make a whole note.
pub data Meter { beats: Count = 4, unit: Count = 4 }

pub Meter is Shown {
  fn text(self) -> Text { "{@beats}/{@unit}" }
}

// A metronome's setting. Each click lasts as long as a bar of `click` would.
pub data Tempo { per_minute: Count = 120, click: Meter = quarter_note }

const quarter_note = Meter { beats: 1, unit: 4 }

pub Tempo is Shown {
  fn text(self) -> Text {
    if @click == quarter_note { "{@per_minute}" } else { "{@click}={@per_minute}" }
  }
}

pub type Seconds { numerator: Integer, denominator: Integer }
  claim @denominator.value() > 0

fn Seconds.zero() -> Seconds {
  Seconds { numerator: Integer.from_int(0), denominator: Integer.from_int(1) }
}

fn bar_length(meter: Meter, tempo: Tempo) -> Seconds {
  Seconds {
    numerator: Integer.from_int(60).mul_int(meter.beats).mul_int(tempo.click.unit),
    denominator: Integer.from_int(tempo.per_minute).mul_int(meter.unit).mul_int(tempo.click.beats),
  }
}

spec fn is_sum(sum: Seconds, a: Seconds, b: Seconds) -> Bool {
  sum.numerator.value() * a.denominator.value() * b.denominator.value()
    == (a.numerator.value() * b.denominator.value() + b.numerator.value() * a.denominator.value())
      * sum.denominator.value()
}

fn Seconds.add(edit self, other: Seconds) {
  claim is_sum(self, old self, other)

  // The denominator grows only the first time that a length of bar is added.
  if @denominator.div_rem_floor(other.denominator) is some(scale) and scale.remainder.is_zero() {
    @numerator = @numerator.add(other.numerator.mul(scale.quotient))
  } else {
    @numerator = @numerator.mul(other.denominator).add(other.numerator.mul(@denominator))
    @denominator = @denominator.mul(other.denominator)
  }
}

// Minutes and seconds, to the nearest tenth, as in 3:07.5.
pub Seconds is Shown {
  fn text(self) -> Text {
    tenths = @numerator.mul_int(10).div_rounded(@denominator, :half_up)
      else panic("the denominator is positive")
    minutes = tenths.div_rem_floor(Integer.from_int(600)) else panic("600 isn't zero")
    rest = minutes.remainder.to_int() else panic("the remainder is below 600")
    "{minutes.quotient}:{(rest / 10).zero_pad(2)}.{rest % 10}"
  }
}

// How much has been played.
pub type Totals { pub readonly bars: Int, pub readonly beats: i128, pub readonly time: Seconds }

pub fn Totals.new() -> Totals { Totals { bars: 0, beats: 0, time: Seconds.zero() } }

pub fn Totals.add_bar(edit self, meter: Meter, tempo: Tempo) {
  claim @bars == old @bars + 1
  claim @beats == old @beats + meter.beats
  claim is_sum(@time, old @time, bar_length(meter, tempo))

  @bars += 1
  @beats += meter.beats
  @time.add(bar_length(meter, tempo))
}

pub Totals is Shown {
  fn text(self) -> Text {
    "{counted(@bars, "bar")}, {counted(@beats, "beat")}, {@time}"
  }
}

pub fn counted(count: i128, noun: Str) -> Text {
  if count == 1 { "1 {noun}" } else { "{count} {noun}s" }
}
