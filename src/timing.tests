fn total(bars: Int, meter: Meter, tempo: Tempo) -> Text {
  var totals = Totals()
  for _ in 0..bars { totals.add_bar(meter, tempo) }
  "{totals}"
}

const six_eight = Meter { beats: 6, unit: 8 }

test "a plain tempo counts quarter notes" {
  expect total(1, quarter_note, Tempo {}) == "1 bar, 1 beat, 0:00.5"
  expect total(31, Meter {}, Tempo {}) == "31 bars, 124 beats, 1:02.0"
  expect total(1, six_eight, Tempo { per_minute: 60 }) == "1 bar, 6 beats, 0:03.0"
}

test "a tempo can count another note" {
  dotted = Tempo { per_minute: 60, click: Meter { beats: 3, unit: 8 } }
  expect total(1, six_eight, dotted) == "1 bar, 6 beats, 0:02.0"
  expect "{dotted}, {Tempo {}}" == "3/8=60, 120"
}

test "time doesn't drift" {
  expect total(9700, Meter {}, Tempo { per_minute: 97 }) == "9700 bars, 38800 beats, 400:00.0"
}

test "rounding carries into the minutes" {
  expect total(1199, quarter_note, Tempo { per_minute: 1200 }) == "1199 bars, 1199 beats, 1:00.0"
}

test "the largest meter doesn't overflow" {
  expect total(2, Meter { beats: Int.max_value(), unit: 4 }, Tempo { per_minute: 1 })
    == "2 bars, 18446744073709551614 beats, 18446744073709551614:00.0"
}

type Speed = Int where 1 <= it <= 240

test "a minute's clicks at each tempo add up to whole minutes, however they're mixed" (
  speeds: [Speed; 4],
) {
  var totals = Totals()
  for click in 0..240 {
    for per_minute in speeds {
      if click < per_minute { totals.add_bar(quarter_note, Tempo { per_minute }) }
    }
  }

  expect "{totals.time}" == "4:00.0"
}
