// Meters, tempos and exact totals. Time is a fraction of a second until it's printed, so that
// rounding never builds up.
import big { Integer }

pub type Count = Int where it >= 1

// A bar has `beats` beats, and `unit` of them make a whole note.
pub data Meter { beats: Count = 4, unit: Count = 4 }

pub Meter is Shown {
  fn text(self) -> Text { "{@beats}/{@unit}" }
}

// A metronome's setting. Each click lasts as long as a bar of `click` would.
pub data Tempo { per_minute: Count = 120, click: Meter = quarter_note }

const quarter_note = Meter { beats: 1, unit: 4 }

pub Tempo is Shown {
  fn text(self) -> Text {
    if @click == quarter_note { "{@per_minute}" } else { "{@click}={@per_minute}" }
  }
}

// A number for claims to work with, exactly.
pub spec data Fraction { top: Int, bottom: Int }

pub spec fn Fraction.plus(self, other: Fraction) -> Fraction {
  Fraction { top: @top * other.bottom + other.top * @bottom, bottom: @bottom * other.bottom }
}

spec fn Fraction.times(self, other: Fraction) -> Fraction {
  Fraction { top: @top * other.top, bottom: @bottom * other.bottom }
}

pub spec fn seconds_per_bar(meter: Meter, tempo: Tempo) -> Fraction {
  claim result.top > 0 and result.bottom > 0

  notes_per_bar = Fraction { top: meter.beats, bottom: meter.unit }
  clicks_per_note = Fraction { top: tempo.click.unit, bottom: tempo.click.beats }
  seconds_per_click = Fraction { top: 60, bottom: tempo.per_minute }
  notes_per_bar.times(clicks_per_note).times(seconds_per_click)
}

pub type Seconds { numerator: Integer, denominator: Integer }
  claim @denominator.value() > 0

pub spec fn Seconds.is_exactly(self, seconds: Fraction) -> Bool {
  seconds.bottom > 0 and @numerator.value() * seconds.bottom == seconds.top * @denominator.value()
}

fn Seconds.zero() -> Seconds {
  Seconds { numerator: Integer.from_int(0), denominator: Integer.from_int(1) }
}

fn bar_length(meter: Meter, tempo: Tempo) -> Seconds {
  claim result.is_exactly(seconds_per_bar(meter, tempo))

  Seconds {
    numerator: Integer.from_int(60).mul_int(meter.beats).mul_int(tempo.click.unit),
    denominator: Integer.from_int(tempo.per_minute).mul_int(meter.unit).mul_int(tempo.click.beats),
  }
}

spec fn is_sum(sum: Seconds, a: Seconds, b: Seconds) -> Bool {
  sum.numerator.value() * a.denominator.value() * b.denominator.value()
    == (a.numerator.value() * b.denominator.value() + b.numerator.value() * a.denominator.value())
      * sum.denominator.value()
}

proof fn sum_is_exact(sum: Seconds, a: Seconds, b: Seconds, x: Fraction, y: Fraction) {
  require is_sum(sum, a, b), a.is_exactly(x), b.is_exactly(y)
  claim sum.is_exactly(x.plus(y))

  // Both sides are first multiplied by this, which then cancels.
  scale = a.denominator.value() * b.denominator.value()
  exact = x.plus(y)
  prove sum.numerator.value() * exact.bottom * scale == exact.top * sum.denominator.value() * scale
}

fn Seconds.add(edit self, other: Seconds) {
  claim is_sum(self, old self, other)

  // The denominator grows only the first time that a length of bar is added.
  if @denominator.div_rem_floor(other.denominator) is some(scale) and scale.remainder.is_zero() {
    @numerator = @numerator.add(other.numerator.mul(scale.quotient))
  } else {
    @numerator = @numerator.mul(other.denominator).add(other.numerator.mul(@denominator))
    @denominator = @denominator.mul(other.denominator)
  }
}

data Rounded { minutes: Integer, seconds: Int, tenths: Int }

fn Seconds.rounded(self) -> Rounded {
  claim 0 <= result.seconds < 60 and 0 <= result.tenths < 10

  // What's shown is never more than half a tenth of a second from the true time.
  claim {
    shown = result.minutes.value() * 600 + result.seconds * 10 + result.tenths
    error = shown * @denominator.value() - 10 * @numerator.value()
    -@denominator.value() <= 2 * error <= @denominator.value()
  }

  tenths = @numerator.mul_int(10).div_rounded(@denominator, :half_up)
    else panic("the denominator is positive")
  minutes = tenths.div_rem_floor(Integer.from_int(600)) else panic("600 isn't zero")
  rest = minutes.remainder.to_int() else panic("the remainder is below 600")
  Rounded { minutes: minutes.quotient, seconds: rest / 10, tenths: rest % 10 }
}

// As in 3:07.5.
pub Seconds is Shown {
  fn text(self) -> Text {
    shown = @rounded()
    "{shown.minutes}:{shown.seconds.zero_pad(2)}.{shown.tenths}"
  }
}

// How much has been played.
pub type Totals { pub readonly bars: Int, pub readonly beats: i128, pub readonly time: Seconds }

pub fn Totals.new() -> Totals { Totals { bars: 0, beats: 0, time: Seconds.zero() } }

pub fn Totals.add_bar(edit self, meter: Meter, tempo: Tempo) {
  claim @bars == old @bars + 1
  claim @beats == old @beats + meter.beats
  claim every before: Fraction {
    if (old @time).is_exactly(before) {
      @time.is_exactly(before.plus(seconds_per_bar(meter, tempo)))
    }
  } by {
    sum_is_exact(@time, old @time, bar_length(meter, tempo), before, seconds_per_bar(meter, tempo))
  }

  @bars += 1
  @beats += meter.beats
  @time.add(bar_length(meter, tempo))
}

pub Totals is Shown {
  fn text(self) -> Text {
    "{counted(@bars, "bar")}, {counted(@beats, "beat")}, {@time}"
  }
}

pub fn counted(count: i128, noun: Str) -> Text {
  if count == 1 { "1 {noun}" } else { "{count} {noun}s" }
}
