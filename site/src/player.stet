// The run that's being shown, and the controls that pace it.
import ./chimes
import ./playback { Playback }
import ./replay { film_end, replay_start }
import ./rules/machine { Machine }
import ./rules/run { Verdict }
import ./rules/stopwatch { Gap }

pub table Speed | label: Str | ticks_per_second: F64 {
  slow          | "Slow"     | 2.0
  normal        | "Normal"   | 8.0
  fast          | "Fast"     | 32.0
}

pub type Pace = paused | playing | skipping

// A skip is spread over frames, so that the page still answers while a long one goes on.
const skipped_ticks_per_frame = 600

const head_start_turns = 30

// A hidden tab gets no frames, so a long gap counts as a short one.
const longest_frame_ms = 100.0

// This is none while a machine is being built.
pub var playback: Playback? = none
pub var pace = Pace.paused
pub var speed = Speed.normal

pub var wants_less_motion = Window.matches_media("(prefers-reduced-motion: reduce)")

// How far the film of a crash has got.
pub var seconds_since_crash = 0.0

// A run's gaps stay up after it has stopped, since they're what a builder works from.
var last_gaps: List<Gap> = []

pub live gaps = @playback.map(shown => shown.stopwatch.gaps()) else @last_gaps
pub live verdict: Verdict? = @playback?.run.verdict
pub live has_crashed = @verdict is some(:crashed(_))
pub live is_moving = @pace != :paused and not @has_crashed
pub live is_filming = @has_crashed and @seconds_since_crash < film_end
pub live is_replaying = @is_filming and @seconds_since_crash >= replay_start

pub fn set_speed(chosen: Speed) { @speed = chosen }

pub fn stop() {
  @last_gaps = @gaps
  @playback = none
  @seconds_since_crash = 0.0
  @pace = :paused
}

// Stops, and forgets what was measured.
pub fn clear() {
  stop()
  @last_gaps = []
}

// Starts a run with the marbles already spread over the track. It waits to be played if the person
// has asked for less motion.
pub fn show_off(machine: Machine) {
  var shown = Playback(machine)
  shown.skip(head_start_turns * machine.beat)
  @playback = shown
  @pace = if @wants_less_motion { :paused } else { :playing }
}

// Makes sure that there's a run which can go on.
fn prepare(machine: Machine) {
  if @playback is not none and not @has_crashed { return }
  @playback = Playback(machine)
  @seconds_since_crash = 0.0
}

pub fn play_or_pause(machine: Machine) {
  @pace = if @is_moving { :paused } else { :playing }
  prepare(machine)
}

pub fn step(machine: Machine) {
  prepare(machine)
  @pace = :paused
  if edit @playback is some(shown) {
    for cell in shown.step() { chimes.near_miss(cell) }
  }
}

pub fn skip(machine: Machine) {
  prepare(machine)
  @pace = :skipping
}

pub fn replay() { @seconds_since_crash = replay_start }
pub fn end_replay() { @seconds_since_crash = film_end }

task announce_verdict {
  restart on @verdict

  if @has_crashed { chimes.crash() } else if @verdict is some(:endless(_)) { chimes.seal() }
}

task keep_time {
  run while @is_moving or @is_filming

  var last_frame = await Window.next_frame()
  loop {
    now = await Window.next_frame()
    seconds = min(now - last_frame, longest_frame_ms) / 1000.0
    if @has_crashed { @seconds_since_crash += seconds } else { pass_time(seconds) }
    last_frame = now
  }
}

fn pass_time(seconds: F64) {
  ticks = seconds * @speed.ticks_per_second
  is_skipping = @pace == :skipping
  if edit @playback is some(shown) {
    if is_skipping {
      shown.skip(skipped_ticks_per_frame)
    } else {
      for cell in shown.play(ticks) { chimes.near_miss(cell) }
    }
  }

  if is_skipping and @verdict is not some(:undecided) { @pace = :playing }
}
