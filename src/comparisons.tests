// Compares all that the command prints for composer.tests' songs with what model.tests gives.
import random
import server/scenarios { CommandResult }
import ./composer { Length }
import ./main { run }
import ./model
import ./outputs { loops_forever, refused, skipped_on_last_pass }

with scenarios

fn charted(composed: composer.Composition, all: [model.Row], shown: [model.Row]) -> CommandResult {
  CommandResult { stdout: model.chart(shown), stderr: model.warning(composed, all) }
}

fn modeled(composed: composer.Composition) -> CommandResult {
  match model.perform(composed) {
    :rows(rows) => charted(composed, rows, rows)
    :endless(jumps) => loops_forever(jumps)
    :skipped(mark) => skipped_on_last_pass(mark)
    :split_recall(mark) => refused(
      1,
      "{mark} recalls a section that's partly in an ending of a longer repeat. Write it out",
    )
    :misses_way_out(mark) => refused(
      1,
      "{mark} doesn't go back over the way out that it names, such as [to coda] or [fine]",
    )
  }
}

test "a generated song's chart or refusal is just what the model gives" (
  seed: u64,
  length: Length,
) {
  composed = composer.compose(seed, length, has_recalls: each(false, true))
  expect run(composed.sheet()) == modeled(composed)
}

test "a colon after each section's mark and recall changes nothing" (seed: u64, length: Length) {
  composed = composer.compose(seed, length, has_recalls: true)
  lines = composed.lines.map(line => if line.content is :section(_) | :recall(_) {
    "{line.text}:"
  } else {
    line.text
  })

  expect run(lines.join("\n")) == modeled(composed)
}

test "any run of a generated song's bars is printed as it is in the model's whole chart" (
  seed: u64,
  length: Length,
  skipped: u8,
  shown: u8,
) {
  composed = composer.compose(seed, length, has_recalls: each(false, true))
  :rows(rows) = model.perform(composed) else return
  if rows.is_empty() { return }
  start = Int(skipped) % rows.size
  end = start + 1 + Int(shown) % (rows.size - start)
  expect run(composed.sheet(), "--from {start + 1} --to {end}")
    == charted(composed, rows, rows[start..end])
}

test "a generated song's compact chart is just what the model gives, whole or in a stretch" (
  seed: u64,
  length: Length,
  skipped: u8,
  shown: u8,
) {
  composed = composer.compose(seed, length, has_recalls: each(false, true), is_quiet: true)
  :rows(rows) = model.perform(composed) else return
  if rows.is_empty() { return }
  start = Int(skipped) % rows.size
  end = start + 1 + Int(shown) % (rows.size - start)
  stderr = model.warning(composed, rows)
  expect run(composed.sheet(), "--compact")
    == CommandResult { stdout: model.chart(rows, is_compact: true), stderr }
  expect run(composed.sheet(), "--compact --from {start + 1} --to {end}")
    == CommandResult { stdout: model.chart(rows[start..end], is_compact: true), stderr }
}

test "a generated song's first bar and warning don't wait for a huge repeat" (
  seed: u64,
  length: Length,
) {
  set_time_limit(120s)
  vamp: Text = each(
    "|: a :|x1000000000000",
    "|: a | [1-1000000000000.] b :| [1000000000001.] c :|",
    "{"|: ".repeat(40)} a {":| ".repeat(40)}",
  )

  // The model takes the whole vamp for one last bar. It has a section, since it may follow a
  // recall.
  var composed = composer.compose(seed, length, has_recalls: each(false, true))
  composed.lines.push(composer.Line { text: "[Vamp]", content: :section("Vamp") })
  composed.slots.push(composer.Slot { line: composed.lines.size, passes: [] })
  composed.lines.push(composer.Line { text: vamp, content: :bar(["a"]) })
  :rows(rows) = model.perform(composed) else return
  if rows.is_empty() { return }
  ran = run(composed.sheet(), "--only 1")
  expect (ran.exit_code, ran.stderr) == (0, model.warning(composed, rows))
}

// Mostly a place that's in the song, and now and then one that's just past it.
fn pick_point(rows: [model.Row], edit rng: random.Rng) -> model.Point {
  row = rng.choice(rows) else return :bar(1)
  beyond = if rng.chance(0.2) { 1 } else { 0 }
  match (row.visit, rng.below(4)) {
    (_, 0) => :section("chorus")
    (some(visit), 1) => :section(visit.name)
    (some(visit), 2) => :visit(visit.name.lower_ascii(), visit.number + beyond)
    else => :bar(row.number + beyond)
  }
}

fn expected_stretch(
  composed: composer.Composition,
  rows: [model.Row],
  from: model.Point?,
  to: model.Point?,
) -> CommandResult {
  var start = 0
  if from is some(point) {
    start = rows.find_where(row => point.names(row)) else return not_found(point, 1)
  }

  point = to else return charted(composed, rows, rows[start..])
  shown = model.up_to(rows[start..], point) else return not_found(point, start + 1)
  charted(composed, rows, shown)
}

fn not_found(point: model.Point, from_bar: Int) -> CommandResult {
  what = if point is :bar(_) { "bar" } else { "section" }
  where_from = if from_bar == 1 { "" } else { " from bar {from_bar} on" }
  refused(2, "the chart has no {what} {point.option()}{where_from}")
}

test "a generated song's stretch is chosen as the model chooses it" (seed: u64, length: Length) {
  composed = composer.compose(seed, length, has_recalls: each(false, true))
  :rows(rows) = model.perform(composed) else return
  var rng = random.new(~seed)
  a = pick_point(rows, edit rng)
  b = pick_point(rows, edit rng)
  requests: List<(Text, model.Point?, model.Point?)> = [
    ("--from '{a.option()}'", a, none),
    ("--to '{b.option()}'", none, b),
    ("--only '{a.option()}'", a, a),
    ("--from '{a.option()}' --to '{b.option()}'", a, b),
  ]
  for (options, from, to) in requests {
    expect run(composed.sheet(), options) == expected_stretch(composed, rows, from, to)
  }
}
