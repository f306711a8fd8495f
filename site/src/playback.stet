// A run as it's watched, which may be partway through a tick.
import ./picture/effects { Flash }
import ./picture/scene { Snapshot }
import ./replay { replayed_ticks }
import ./rules/grid { Cell }
import ./rules/machine { Machine, State, pocket_count }
import ./rules/run { Run }
import ./rules/stopwatch { Stopwatch }

// Nothing can happen until the first marble is out of the screw, so that part is hurried.
const wind_up_hurry = 4.0

// How long a near miss goes on showing.
const flash_ticks = 4

data NearMiss { cell: Cell, tick: Int }

pub type Playback {
  pub readonly run: Run,
  pub readonly stopwatch: Stopwatch,
  recent_near_misses: List<NearMiss> = [],

  // The states just before the run's own, oldest first, in case there's a crash to replay.
  recent_states: List<State> = [],

  // How much of the run's tick has gone by.
  fraction: F64 = 0.0,
}

pub fn Playback.new(take machine: Machine) -> Playback {
  Playback { stopwatch: Stopwatch(machine), run: Run(machine) }
}

pub fn Playback.has_crashed(self) -> Bool { @run.verdict is :crashed(_) }

// Lets some time go by, and returns the crossings that had a near miss meanwhile.
pub fn Playback.play(edit self, ticks: F64) -> List<Cell> {
  is_winding_up = @run.tick < pocket_count * @run.machine.beat
  @fraction += if is_winding_up { ticks * wind_up_hurry } else { ticks }
  var near_misses = List<Cell>()
  while @fraction >= 1.0 and not @has_crashed() {
    @fraction -= 1.0
    near_misses.append(@advance())
  }

  near_misses
}

// Goes to the middle of the next tick, where it's plain which piece each marble is on.
pub fn Playback.step(edit self) -> List<Cell> {
  @fraction = 0.5
  @advance()
}

// Runs unwatched until there's a verdict, but for no more than `tick_limit` ticks.
pub fn Playback.skip(edit self, tick_limit: Int) {
  @fraction = 0.0
  for _ in 0..tick_limit {
    if @run.verdict != :undecided { return }
    _ = @advance()
  }
}

fn Playback.advance(edit self) -> List<Cell> {
  if @has_crashed() { return [] }
  if @recent_states.size == replayed_ticks { _ = @recent_states.remove(0) }
  @recent_states.push(@run.state)
  cells = @run.advance()
  @stopwatch.observe(@run)
  tick = @run.tick
  @recent_near_misses.retain(it => tick - it.tick < flash_ticks)
  for cell in cells { @recent_near_misses.push(NearMiss { cell, tick }) }
  cells
}

pub fn Playback.flashes(self) -> List<Flash> {
  @recent_near_misses.map(it => {
    Flash { cell: it.cell, age: (F64(@run.tick - it.tick) + @fraction) / F64(flash_ticks) }
  })
}

pub fn Playback.snapshot(self) -> Snapshot {
  Snapshot { machine: @run.machine, state: @run.state, fraction: @fraction }
}

// The machine as it was some time before the run's present tick began.
pub fn Playback.snapshot_before(self, ticks_back: F64) -> Snapshot {
  whole_ticks = ticks_back.ceil().to_int_clamped(0, @recent_states.size)
  state = if whole_ticks == 0 {
    @run.state
  } else {
    @recent_states[@recent_states.size - whole_ticks]
  }

  Snapshot { machine: @run.machine, state, fraction: max(F64(whole_ticks) - ticks_back, 0.0) }
}
