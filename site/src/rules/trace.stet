// How the two marbles of a crash got there, read back from the run's tape.
import ./grid { Cell }
import ./run { Run }
import ./tape { Tape }
import ./track { Lane }

// A marble coming onto a piece.
pub data Entry { lane: Lane, tick: Int }

// The pieces that a marble has entered since it last left the screw, from A1 on.
pub data Trip { marble: Int, entries: List<Entry> } where entries.size > 0

pub fn Trip.start(self) -> Int { @entries[0].tick }

// The ticks from entering A1 to entering its last piece.
pub fn Trip.ticks(self) -> Int { @entries[@entries.size - 1].tick - @start() }

// A marble can't go up or turn back, so it enters a piece once at most.
pub fn Trip.tick_at(self, cell: Cell) -> Int? {
  @entries.first_where(entry => entry.lane.cell == cell)?.tick
}

// The leader entered A1 before the follower.
pub data Trace { leader: Trip, follower: Trip }

// This is none unless the run has crashed.
pub fn Trace.of(run: Run, tape: Tape) -> Trace? {
  :crashed(crash) = run.verdict else return none
  (one, other) = (trip_of(crash.first, run, tape), trip_of(crash.second, run, tape))
  if one.start() < other.start() {
    Trace { leader: one, follower: other }
  } else {
    Trace { leader: other, follower: one }
  }
}

fn trip_of(marble: Int, run: Run, tape: Tape) -> Trip {
  var start = run.tick
  while tape.at(start - 1).state.marbles[marble] is :track(_, _) { start -= 1 }

  var entries = List<Entry>()
  for tick in start..=run.tick {
    if tape.at(tick).state.marbles[marble] is :track(lane, 0) { entries.push(Entry { lane, tick }) }
  }

  Trip { marble, entries }
}

// The rocker where the two ways first parted, or none if the marbles came the same way.
pub fn Trace.parting(self) -> Cell? {
  (one, other) = (@leader.entries, @follower.entries)
  for index in 1..min(one.size, other.size) {
    if one[index].lane != other[index].lane { return one[index - 1].lane.cell }
  }

  none
}
