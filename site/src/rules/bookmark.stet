// A moment of a run, as a link carries it after the design's code: "150/195/crash-E5/paused".
import ./run { Run, Verdict }
import ./tape { reach }

// Anyone can write a link, so its verdict is just words, for a real run to be compared with.
pub data Bookmark { tick: Int, furthest_tick: Int, verdict: Text, is_moving: Bool }

// Links outlive any version of this page, so these words may not change.
pub fn words_for(verdict: Verdict) -> Text {
  claim not result.has('/')

  match verdict {
    :undecided => "undecided"
    :crashed(crash) => "crash-{crash.cell.name()}"
    :endless(seal) => "endless-{seal.thrill()}"
  }
}

// The pace comes last, so that a link that's cut short can't pass for another moment.
pub fn encode(mark: Bookmark) -> Text {
  claim if mark.is_in_reach() and not mark.verdict.has('/') { decode(result) == mark }

  pace = if mark.is_moving { "playing" } else { "paused" }
  "{mark.tick}/{mark.furthest_tick}/{mark.verdict}/{pace}"
}

// Returns none for any text that isn't a whole moment.
pub fn decode(text: Str) -> Bookmark? {
  [tick, furthest_tick, verdict, pace] = text.split('/').list() else return none
  if pace != "playing" and pace != "paused" { return none }
  mark = Bookmark {
    tick: try tick.to_int(),
    furthest_tick: try furthest_tick.to_int(),
    verdict,
    is_moving: pace == "playing",
  }

  if mark.is_in_reach() { mark } else { none }
}

pub fn Bookmark.is_in_reach(self) -> Bool {
  0 <= @tick <= @furthest_tick and @furthest_tick - @tick <= reach
}

// Whether the run has got just as far, and has the same verdict.
pub fn Bookmark.is_met_by(self, run: Run) -> Bool {
  run.tick == @furthest_tick and words_for(run.verdict) == @verdict
}

// Whether it's worth running on. A verdict is final, so a wrong one ends the search at once.
pub fn Bookmark.is_ahead_of(self, run: Run) -> Bool {
  run.tick < @furthest_tick and match run.verdict {
    :undecided => true
    :crashed(_) => false
    :endless(_) => words_for(run.verdict) == @verdict
  }
}
