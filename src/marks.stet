// What each mark on a sheet means, and how a mistake in one is reported.
import unicode
import ./counts
import ./invisible
import ./timing { Count, Meter, Tempo }

// Something on the sheet, as it was typed.
pub data Written { text: Text, line: Int, column: Int }

pub Written is Shown {
  fn text(self) -> Text { "{@text} (line {@line}, column {@column})" }
}

// Why a sheet can't be charted.
pub data Problem { message: Text }

pub fn Written.problem(self, complaint: Str) -> Problem {
  Problem { message: "{self} {complaint}" }
}

pub data Mark { meaning: Meaning, written: Written }

pub type Meaning =
  | title(Text)
  | section(Text)
  | recall(Text)  // [repeat NAME] or [Chorus x2], with any count left on the name
  | meter(Meter)
  | tempo(Tempo)
  | fill(Text)
  | repeat_start          // |:
  | repeat_end(Count?)    // :| and any count that's written beside it
  | repeat(Count)         // a count, such as [repeat twice] or x3
  | ending(List<Passes>)  // [1.] or [1-3, 5.]
  | double_bar            // ||
  | segno
  | direction(Direction)

// `until` is what follows "al", as in [D.S. al coda].
pub data Direction { kind: Kind, target: Target, until: Target? = none }

pub type Kind =
  | return_once  // [return to X], [D.C.] and [D.S.]
  | go_always    // [go to X]
  | way_out      // [to X] and [fine]

// A section is given by its name's key.
pub type Target = top | segno | fine | section(Text)

pub data Passes { first: Count, last: Count } where first <= last

// Any other name needs the word "section", so that a misspelled direction isn't taken for one.
const section_names: List<Text> = [
  "intro", "verse", "pre-chorus", "chorus", "post-chorus", "refrain", "hook", "bridge", "solo",
  "instrumental", "interlude", "break", "breakdown", "turnaround", "vamp", "tag", "outro", "coda",
]

// `inside` is what stands between the mark's brackets.
pub fn parse(inside: Str, take written: Written) -> Mark {
  meaning = parse_meaning(unicode.words(inside).join(" ")) catch Unreadable { hint } {
    fail written.problem(hint)
  }

  Mark { meaning, written }
}

// What `text` would mean in square brackets, if anything.
pub fn meaning_of(text: Str) -> Meaning? {
  parse_meaning(unicode.words(text).join(" ")) catch Unreadable { .. } { return none }
}

data Unreadable { hint: Text }

fn parse_meaning(text: Str) -> Meaning {
  if after(text, "title") is some(title) { return :title(required_name(title)) }
  if after(text, "section") is some(name) { return :section(section_name(name)) }
  if after(text, "fill") is some(note) { return :fill(note) }
  if after(text, "tempo") is some(tempo) { return :tempo(parse_tempo(tempo)) }
  if after(text, "repeat") is some(rest) {
    return if counts.read(rest)?.times is some(times) { :repeat(times) } else { :recall(rest) }
  }

  if counts.read_alone(text) is some(count) {
    return :repeat(count.times else fail Unreadable { hint: counts.hint })
  }

  if after(text, "ending") is some(passes) { return :ending(parse_passes(passes)) }
  if text.strip_suffix(".") is some(passes) and text[0].is_digit() {
    return :ending(parse_passes(passes))
  }

  if text.equals_no_case_ascii("segno") { return :segno }
  if parse_direction(text.lower_ascii()) is some(direction) { return :direction(direction) }
  if is_usual_section(text) { return :section(text) }
  if counts.cut(text) is some((name, _)) and is_usual_section(name) { return :recall(text) }
  if text.has('/') { return :meter(parse_meter(text)) }
  fail Unreadable { hint: "isn't a known mark. If it names a section, write [section NAME]" }
}

// Returns what follows `keyword` and any colon, if the text begins with that word or phrase.
fn after(text: Str, keyword: Str) -> Text? {
  if not text.first_bytes(keyword.size).equals_no_case_ascii(keyword) { return none }
  rest = try text.slice(keyword.size, text.size)
  if rest.get(0) is some(next) and next is not ' ' | ':' { return none }
  rest.trim_prefix(":").trim()
}

fn required_name(name: Str) -> Text {
  if name.is_empty() { fail Unreadable { hint: "needs a name" } }
  name
}

fn section_name(name: Str) -> Text {
  if parse_target(name) is not :section(_) {
    fail Unreadable { hint: "needs another name, since directions use this one" }
  }

  required_name(name)
}

// A usual name, and perhaps a number, as in "Verse 2".
pub fn is_usual_section(text: Str) -> Bool {
  (name, number) = text.cut(' ')
  if number is some(digits) and parse_positive(digits) is none { return false }
  section_names.has(name.lower_ascii())
}

pub fn parse_positive(text: Str) -> Count? { Count.of(try text.trim().parse_digits(10)) }

fn parse_meter(text: Str) -> Meter {
  (top, bottom) = text.cut('/')
  if parse_positive(top) is some(beats)
      and bottom is some(digits)
      and parse_positive(digits) is some(unit) {
    return Meter { beats, unit }
  }

  fail Unreadable { hint: "needs two whole numbers from 1 up, as in 3/8" }
}

fn parse_tempo(text: Str) -> Tempo {
  (first, second) = text.cut('=')
  per_minute = parse_positive(second else first) else fail Unreadable {
    hint: "needs a whole number from 1 up, as in [tempo 96] or [tempo 3/8=60]",
  }

  if second is none {
    Tempo { per_minute }
  } else {
    Tempo { per_minute, click: parse_meter(first) }
  }
}

fn parse_passes(text: Str) -> List<Passes> { text.split(',').map(range => parse_range(range)) }

fn parse_range(text: Str) -> Passes {
  (low, high) = text.cut('-')
  if parse_positive(low) is some(first)
      and parse_positive(high else low) is some(last)
      and first <= last {
    return Passes { first, last }
  }

  fail Unreadable { hint: "needs passes from 1 up, as in [1.], [1,3.] or [1-3.]" }
}

fn parse_direction(text: Str) -> Direction? {
  if text == "fine" { return Direction { kind: :way_out, target: :fine } }
  if after(text, "to") is some(name) {
    return Direction { kind: :way_out, target: parse_target(name) }
  }

  (jump, way_out) = text.cut_text(" al ")
  until = way_out.map(name => parse_target(name))
  if after(jump, "go to") is some(name) {
    return Direction { kind: :go_always, target: parse_target(name), until }
  }

  target: Target = match jump.replace(".", "") {
    "dc" | "da capo" => :top
    "ds" | "dal segno" => :segno
    else => parse_target(try after(jump, "return to"))
  }

  Direction { kind: :return_once, target, until }
}

fn parse_target(name: Str) -> Target {
  key = name_key(name)
  match key[..] {
    "top" => :top
    "segno" => :segno
    "fine" => :fine
    else => :section(key)
  }
}

// Two names match if their keys are equal: whatever their case and their invisible characters, and
// with or without "the".
pub fn name_key(name: Str) -> Text {
  key = unicode.name_key(invisible.dropped_from(name))
  key.trim_prefix("the ")
}
