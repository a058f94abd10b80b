// A repeat that has begun, while the sheet is being read and its end hasn't been reached.
import ./endings { Ending }
import ./marks { Written }
import ./repeats { Repeat, are_apart }
import ./timing { Count }

pub data Open {
  start: Size,
  written: Written,
  has_start_sign: Bool,
  sign_taken_by: Written? = none,  // if it has no |:, an earlier count that may have taken it
  times: Count? = none,
  endings: List<Ending> = [],
  stage: Stage = :body,
}

// An early ending has to be closed by :| but the last one may just run on into the song.
pub type Stage = body | early_ending | between_endings | last_ending

// Where the part of it that's being read began.
pub spec fn Open.latest(self) -> Int {
  if @endings.size == 0 { @start } else { @endings[@endings.size - 1].start }
}

pub spec fn Open.is_sound(self, found: [Repeat]) -> Bool {
  is_clear(found, @start)
    and are_apart(@endings)
    and (@stage == :body) == (@endings.size == 0)
    and every ending in @endings {
      @start <= ending.start <= ending.end <= @latest()
        and is_clear(found, ending.start)
        and is_clear(found, ending.end)
    }
}

spec fn is_clear(found: [Repeat], at: Int) -> Bool {
  every repeat in found { not repeat.straddles(at) }
}
