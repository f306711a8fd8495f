// How the two marbles of a crash got there, read back from the run's tape.
import ./flow { every_tick_leads_home, ticks_to_go }
import ./grid { Cell, first_cell }
import ./loops { state_at }
import ./run { Run }
import ./tape { Tape }
import ./timing { spot_at }
import ./track { Lane }

// A marble coming onto a piece.
pub data Entry { lane: Lane, tick: Int }

// The pieces that a marble has entered since it last left the screw, from A1 on.
pub data Trip { marble: Int, entries: List<Entry> } where entries.size > 0

pub fn Trip.start(self) -> Int { @entries[0].tick }

// The ticks from entering A1 to entering its last piece.
pub fn Trip.ticks(self) -> Int { @entries[@entries.size - 1].tick - @start() }

// A marble can't go up or turn back, so it enters a piece once at most.
pub fn Trip.tick_at(self, cell: Cell) -> Int? {
  @entries.first_where(entry => entry.lane.cell == cell)?.tick
}

// Whether this is the trip that its marble is on, with every piece in order, and its true ticks.
pub spec fn Trip.is_taken_in(self, run: Run) -> Bool {
  0 <= @marble < run.machine.marble_count
    and 0 < @start() <= run.tick
    and @entries[0].lane.cell == first_cell
    and spot_at(run.machine, @marble, @start() - 1) is :screw(_)
    and (every tick in @start()..=run.tick {
      spot_at(run.machine, @marble, tick) is :track(lane, spent)
        and (spent > 0 or @entries.has(Entry { lane, tick }))
    })
    and (every entry in @entries {
      @start() <= entry.tick <= run.tick
        and spot_at(run.machine, @marble, entry.tick) == :track(entry.lane, 0)
    })
    and (every index in 1..@entries.size { @entries[index - 1].tick < @entries[index].tick })
    and run.state.marbles[@marble].cell() == @entries[@entries.size - 1].lane.cell
}

// The leader entered A1 before the follower.
pub data Trace { leader: Trip, follower: Trip }

// This is none unless the run has crashed.
pub fn Trace.of(run: Run, tape: Tape) -> Trace? {
  proved require tape.records(run)
  claim (result is none) == (run.verdict is not :crashed(_))
  claim if result is some(trace) and run.verdict is :crashed(crash) {
    trace.leader.is_taken_in(run)
      and trace.follower.is_taken_in(run)
      and trace.leader.start() <= trace.follower.start()
      and min(trace.leader.marble, trace.follower.marble) == crash.first
      and max(trace.leader.marble, trace.follower.marble) == crash.second
  }

  :crashed(crash) = run.verdict else return none
  (one, other) = (trip_of(crash.first, run, tape), trip_of(crash.second, run, tape))
  if one.start() < other.start() {
    Trace { leader: one, follower: other }
  } else {
    Trace { leader: other, follower: one }
  }
}

fn trip_of(marble: Int, run: Run, tape: Tape) -> Trip {
  proved require tape.records(run) and 0 <= marble < run.machine.marble_count
  proved require run.state.marbles[marble] is :track(_, _)
  claim result.marble == marble and result.is_taken_in(run)

  var start = run.tick
  while tape.at(start - 1).state.marbles[marble] is :track(_, _) {
    invariant 0 < start <= run.tick
    invariant every tick in start..=run.tick { spot_at(run.machine, marble, tick) is :track(_, _) }

    // So the tape is long enough for any trip.
    invariant run.tick - start <= ticks_to_go(spot_at(run.machine, marble, start))

    proof every_tick_leads_home(run.machine, state_at(run.machine, start - 1), marble)

    start -= 1
  }

  prove spot_at(run.machine, marble, start - 1) is :screw(_)
  prove spot_at(run.machine, marble, start) is :track(lane, 0) and lane.cell == first_cell

  var entries = List<Entry>()
  for tick in start..=run.tick {
    invariant (tick == start) == entries.is_empty()
    invariant tick == start or entries[0].tick == start
    invariant every done in start..tick {
      spot_at(run.machine, marble, done) is :track(lane, spent)
        and (spent > 0 or entries.has(Entry { lane, tick: done }))
    }

    invariant every entry in entries {
      start <= entry.tick < tick
        and spot_at(run.machine, marble, entry.tick) == :track(entry.lane, 0)
    }

    invariant every index in 1..entries.size { entries[index - 1].tick < entries[index].tick }
    invariant tick == start
      or spot_at(run.machine, marble, tick - 1).cell() == entries[entries.size - 1].lane.cell

    if tape.at(tick).state.marbles[marble] is :track(lane, 0) { entries.push(Entry { lane, tick }) }
  }

  prove spot_at(run.machine, marble, run.tick).cell() == entries[entries.size - 1].lane.cell
  prove spot_at(run.machine, marble, run.tick) == run.state.marbles[marble]

  Trip { marble, entries }
}

// The rocker where the two ways first parted, or none if the marbles came the same way.
pub fn Trace.parting(self) -> Cell? {
  (one, other) = (@leader.entries, @follower.entries)
  for index in 1..min(one.size, other.size) {
    if one[index].lane != other[index].lane { return one[index - 1].lane.cell }
  }

  none
}
