// A run as it's watched, which may be partway through a tick.
import ./picture/effects { Flash }
import ./picture/motion { moment_of_impact }
import ./picture/scene { Snapshot }
import ./rules/grid { Cell }
import ./rules/machine { Machine, pocket_count }
import ./rules/run { Run }
import ./rules/stopwatch { Stopwatch }

// Nothing can happen until the first marble is out of the screw, so that part is hurried.
const wind_up_hurry = 4.0

// How long a near miss goes on showing.
const flash_ticks = 4

data NearMiss { cell: Cell, tick: Int }

pub type Playback {
  pub readonly run: Run,
  pub readonly stopwatch: Stopwatch = Stopwatch(),
  recent_near_misses: List<NearMiss> = [],

  // How much of the run's tick has gone by.
  fraction: F64 = 0.0,
}

pub fn Playback.new(take machine: Machine) -> Playback { Playback { run: Run(machine) } }

pub fn Playback.has_crashed(self) -> Bool { @run.verdict is :crashed(_) }

// Lets some time go by, and returns the crossings that had a near miss meanwhile.
pub fn Playback.play(edit self, ticks: F64) -> List<Cell> {
  is_winding_up = @run.tick < pocket_count * @run.machine.beat
  @fraction += if is_winding_up { ticks * wind_up_hurry } else { ticks }
  var near_misses = List<Cell>()
  while @fraction >= 1.0 and not @has_crashed() {
    @fraction -= 1.0
    near_misses.append(@advance())
  }

  near_misses
}

// Goes to the middle of the next tick, where it's plain which piece each marble is on.
pub fn Playback.step(edit self) -> List<Cell> {
  @fraction = 0.5
  @advance()
}

// Runs unwatched until there's a verdict, but for no more than `tick_limit` ticks.
pub fn Playback.skip(edit self, tick_limit: Int) {
  @fraction = 0.0
  for _ in 0..tick_limit {
    if @run.verdict != :undecided { return }
    _ = @advance()
  }
}

fn Playback.advance(edit self) -> List<Cell> {
  cells = @run.advance()
  @stopwatch.observe(@run)
  tick = @run.tick
  @recent_near_misses.retain(it => tick - it.tick < flash_ticks)
  for cell in cells { @recent_near_misses.push(NearMiss { cell, tick }) }
  cells
}

pub fn Playback.flashes(self) -> List<Flash> {
  if @has_crashed() { return [] }
  @recent_near_misses.map(it => {
    Flash { cell: it.cell, age: (F64(@run.tick - it.tick) + @fraction) / F64(flash_ticks) }
  })
}

pub fn Playback.snapshot(self) -> Snapshot {
  fraction = if @has_crashed() { moment_of_impact } else { @fraction }
  Snapshot { machine: @run.machine, state: @run.state, fraction }
}
