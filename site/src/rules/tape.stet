// The last thousand ticks of a run, kept so that any of them can be shown again at once.
import ./grid { Cell }
import ./loops { state_at }
import ./machine { Machine, State }
import ./run { Run, near_misses_by }

// How many ticks a tape goes back from its run's own.
pub const reach = 1000

// A near miss is recent for this long.
pub const recent_ticks = 4

pub data NearMiss { cell: Cell, tick: Int }

// What a run had on one tick. `near_misses` counts all that there had been by then.
pub data Frame { state: State, near_misses: Int, recent: List<NearMiss> = [] }

pub spec fn Frame.is_of(self, machine: Machine, tick: Int) -> Bool {
  @state == state_at(machine, tick) and @near_misses == near_misses_by(machine, tick)
}

pub type Tape { pub readonly first_tick: Int, frames: Deque<Frame> }

// Whether the tape has every tick that's in reach, just as the run had it.
pub spec fn Tape.records(self, run: Run) -> Bool {
  @first_tick == max(run.tick - 1000, 0)
    and @frames.size == run.tick - @first_tick + 1
    and every index in 0..@frames.size { @frames[index].is_of(run.machine, @first_tick + index) }
}

// Begins the tape of a run that's still on tick 0.
pub fn Tape.new(run: Run) -> Tape {
  claim if run.tick == 0 { result.records(run) }

  var frames = Deque<Frame>()
  frames.push_back(Frame { state: run.state, near_misses: run.near_misses })
  Tape { first_tick: 0, frames }
}

// Call this after each of the run's ticks, with the crossings that had a near miss on it.
pub fn Tape.record(edit self, run: Run, cells: [Cell]) {
  proved require @has(run.tick - 1)

  var recent = @at(run.tick - 1).recent.filter(it => run.tick - it.tick < recent_ticks)
  for cell in cells { recent.push(NearMiss { cell, tick: run.tick }) }
  if @frames.size > reach {
    @frames.pop_front()
    @first_tick += 1
  }

  @frames.push_back(Frame { state: run.state, near_misses: run.near_misses, recent })
}

pub spec fn Tape.has(self, tick: Int) -> Bool { 0 <= tick - @first_tick < @frames.size }

pub fn Tape.at(self, tick: Int) -> read Frame {
  proved require @has(tick)

  @frames[tick - @first_tick]
}
