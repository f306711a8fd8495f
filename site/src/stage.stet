// A bench, the design on its pegboard, and the run that's shown there. They're kept in one value so
// that no handler can leave a run, or its seal, beside a design that it doesn't belong to.
import ./playback { Playback }
import ./rules/bench { Bench, Objection }
import ./rules/bookmark { Bookmark }
import ./rules/design { Design }
import ./rules/grid { Cell }
import ./rules/run { Seal }

pub type Stage {
  pub readonly bench: Bench,
  pub readonly design: Design,

  // This is none while a machine is being built.
  pub readonly playback: Playback? = none,
}
  claim if @playback is some(shown) { @design.describes(shown.run.machine) }
  claim @design == @bench.start or @bench.objection_to(@design) is none

  // Any change to a machine ends its run.
  claim every method { @design == old @design or @playback is none }
  claim every method { identical(@bench, old @bench) }

pub fn Stage.new(take bench: Bench) -> Stage {
  claim identical(result.bench, bench) and result.design == bench.start and result.playback is none

  Stage { design: bench.start, bench }
}

// Puts another design on the board, unless the bench objects to it.
pub fn Stage.change(edit self, wanted: Design) -> Objection? {
  claim result == @bench.objection_to(wanted)
  claim if result is none {
    @design == wanted and @playback is none
  } else {
    identical(self, old self)
  }

  if @bench.objection_to(wanted) is some(objection) { return objection }
  @playback = none
  @design = wanted
  none
}

// Begins a run from its first tick. It returns false, and does nothing, if the track is open.
pub fn Stage.start(edit self) -> Bool {
  claim @design == old @design and result == (@design.machine() is not none)
  claim if result { @playback is some(shown) and shown.run.tick == 0 }

  machine = @design.machine() else return false
  @playback = Playback(machine)
  true
}

// Shows a link's moment, from a run that was made out of sight. It returns false, and does nothing,
// unless that run is of the design on the board, and has the moment.
pub fn Stage.show(edit self, take found: Playback, mark: Bookmark) -> Bool {
  claim @design == old @design
  claim result
    == (@design.describes(found.run.machine) and mark.is_in_reach() and mark.is_met_by(found.run))
  claim if result {
    @playback is some(shown)
      and shown.tick == mark.tick
      and shown.run.tick == mark.furthest_tick
      and shown.run == found.run
      and shown.stopwatch == found.stopwatch
  } else {
    identical(self, old self)
  }

  if not @design.describes(found.run.machine) { return false }
  if not mark.is_in_reach() or not mark.is_met_by(found.run) { return false }
  @playback = found
  @look_at(mark.tick)
  true
}

pub fn Stage.stop(edit self) {
  claim @design == old @design and @playback is none

  @playback = none
}

// These four pass time as a Playback's do, if there's a run.
pub fn Stage.play(edit self, ticks: F64) -> List<Cell> {
  if edit @playback is some(shown) { shown.play(ticks) } else { [] }
}

pub fn Stage.step(edit self) -> List<Cell> {
  if edit @playback is some(shown) { shown.step() } else { [] }
}

pub fn Stage.skip(edit self, tick_limit: Int) {
  if edit @playback is some(shown) { shown.skip(tick_limit) }
}

pub fn Stage.look_at(edit self, tick: Int) {
  // Looking back changes neither the design nor its run, and so no verdict and no score.
  claim @design == old @design and @playback?.run == old @playback?.run

  if edit @playback is some(shown) { shown.look_at(tick) }
}

// The seal that the design on the board has earned in this run, if it has.
pub fn Stage.seal(self) -> Seal? {
  claim (result is not none) == (@playback is some(shown) and shown.run.verdict is :endless(_))
  claim if result is some(seal) {
    @playback is some(shown)
      and @design.describes(shown.run.machine)
      and seal.is_earned_by(shown.run.machine)
  }

  if @playback is some(shown) and shown.run.verdict is :endless(seal) { seal } else { none }
}
