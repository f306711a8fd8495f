// A run as it's watched, which may be partway through a tick, or back at an earlier one.
import ./picture/effects { Flash }
import ./picture/scene { Snapshot }
import ./rules/bookmark { Bookmark, decode, encode, words_for }
import ./rules/grid { Cell }
import ./rules/machine { Crash, Machine, pocket_count }
import ./rules/run { Run, near_misses_by }
import ./rules/scoring { points_per_near_miss }
import ./rules/stopwatch { Stopwatch }
import ./rules/tape { Frame, Tape, recent_ticks }

// Nothing can happen until the first marble is out of the screw, so that part is hurried.
const wind_up_hurry = 4.0

// A skip is spread over frames, so that the page still answers while a long one goes on.
pub const skipped_ticks_per_frame = 600

// In the middle of a tick, it's plain which piece each marble is on.
const mid_tick = 0.5

// The run, and so its verdict and its leads, stay at the furthest tick. Looking back only picks
// another frame of its tape.
pub type Playback {
  pub readonly run: Run,
  pub readonly stopwatch: Stopwatch,
  pub readonly tape: Tape,

  // The tick that's shown, and how much of it has gone by.
  pub readonly tick: Int = 0,
  fraction: F64 = 0.0,
}
  claim @tape.records(@run)
  claim @tape.first_tick <= @tick <= @run.tick

pub fn Playback.new(take machine: Machine) -> Playback {
  run = Run(machine)
  Playback { stopwatch: Stopwatch(run.machine), tape: Tape(run), run }
}

pub fn Playback.is_looking_back(self) -> Bool { @tick < @run.tick }

// The run's crash, if its tick is the one that's shown. There's no going on from there.
pub fn Playback.wreck(self) -> Crash? {
  if @run.verdict is :crashed(crash) and not @is_looking_back() { crash } else { none }
}

pub fn Playback.is_at_wreck(self) -> Bool { @wreck() is not none }

// Lets some time go by, and returns the crossings that had a near miss meanwhile.
pub fn Playback.play(edit self, ticks: F64) -> List<Cell> {
  is_winding_up = @tick < pocket_count * @run.machine.beat
  @fraction += if is_winding_up { ticks * wind_up_hurry } else { ticks }
  var near_misses = List<Cell>()
  while @fraction >= 1.0 and not @is_at_wreck() {
    @fraction -= 1.0
    near_misses.append(@advance())
  }

  near_misses
}

// Goes to the middle of the next tick.
pub fn Playback.step(edit self) -> List<Cell> {
  claim @tick == old @tick + if old @is_at_wreck() { 0 } else { 1 }
  claim @run.machine == old @run.machine and @run.tick == max(old @run.tick, @tick)

  // Until it's past the furthest tick, the run is left alone.
  claim if old @is_looking_back() { @run == old @run and @stopwatch == old @stopwatch }

  @fraction = mid_tick
  @advance()
}

// Goes to the middle of a tick that the run has had, or of the nearest one that's in reach.
pub fn Playback.look_at(edit self, tick: Int) {
  claim @tick == min(max(tick, max(@run.tick - 1000, 0)), @run.tick)
  claim identical(self, Playback { ..old self, tick: @tick, fraction: @fraction })

  @tick = tick.clamp(@tape.first_tick, @run.tick)
  @fraction = mid_tick
}

// Runs unwatched from the furthest tick until there's a verdict, but for no more than `tick_limit`
// ticks.
pub fn Playback.skip(edit self, tick_limit: Int) {
  @tick = @run.tick
  @fraction = 0.0
  for _ in 0..tick_limit {
    if @run.verdict != :undecided { return }
    _ = @advance()
  }
}

// Runs unwatched toward a moment's furthest tick, but for no more than `tick_limit` ticks.
pub fn Playback.approach(edit self, mark: Bookmark, tick_limit: Int) {
  for _ in 0..tick_limit {
    if not mark.is_ahead_of(@run) { return }
    _ = @advance()
  }
}

// The moment that's shown.
pub fn Playback.bookmark(self, is_moving: Bool) -> Bookmark {
  claim result.tick == @tick and result.is_moving == is_moving
  claim result.is_in_reach() and result.is_met_by(@run)
  claim decode(encode(result)) == result

  Bookmark { tick: @tick, furthest_tick: @run.tick, verdict: words_for(@run.verdict), is_moving }
}

fn Playback.advance(edit self) -> List<Cell> {
  if @is_at_wreck() { return [] }
  if not @is_looking_back() {
    cells = @run.advance()
    @stopwatch.observe(@run)
    @tape.record(@run, cells)
  }

  @tick += 1
  @frame().recent.filter(it => it.tick == @tick).map(it => it.cell)
}

// What the run had on the tick that's shown, however that was reached.
pub fn Playback.frame(self) -> read Frame {
  claim result.is_of(@run.machine, @tick)

  @tape.at(@tick)
}

pub fn Playback.points(self) -> Int {
  claim result == 10 * near_misses_by(@run.machine, @tick)

  @frame().near_misses * points_per_near_miss
}

pub fn Playback.flashes(self) -> List<Flash> {
  @frame().recent.map(it => {
    Flash { cell: it.cell, age: (F64(@tick - it.tick) + @fraction) / F64(recent_ticks) }
  })
}

pub fn Playback.snapshot(self) -> Snapshot {
  Snapshot { machine: @run.machine, tick: @tick, state: @frame().state, fraction: @fraction }
}

// The machine as it was some time before the run's furthest tick began.
pub fn Playback.snapshot_before(self, ticks_back: F64) -> Snapshot {
  whole_ticks = ticks_back.ceil().to_int_clamped(0, @run.tick - @tape.first_tick)
  tick = @run.tick - whole_ticks
  fraction = max(F64(whole_ticks) - ticks_back, 0.0)
  Snapshot { machine: @run.machine, tick, state: @tape.at(tick).state, fraction }
}
