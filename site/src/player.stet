// The machine that's being shown, and the controls that pace its run.
import ./benches/catalog
import ./chimes
import ./film
import ./playback { skipped_ticks_per_frame }
import ./rules/bench { Bench, Objection }
import ./rules/bookmark
import ./rules/design { Design }
import ./rules/run { Verdict }
import ./rules/stopwatch { Lead }
import ./rules/trace { Trace }
import ./search
import ./stage { Stage }

pub table Speed | label: Str | ticks_per_second: F64 {
  slow          | "Slow"     | 2.0
  normal        | "Normal"   | 8.0
  fast          | "Fast"     | 32.0
}

pub type Pace = paused | playing | skipping

pub type Control = play_or_pause | step | look_at(tick: Int) | skip | replay | stop

// How going to a link's moment has turned out.
pub type Arrival = shown | given_up | no_such_moment

const head_start_turns = 30

// A hidden tab gets no frames, so a long gap counts as a short one.
const longest_frame_ms = 100.0

pub var stage = Stage(catalog.first)
pub var pace = Pace.paused
pub var speed = Speed.normal

pub var wants_less_motion = Window.matches_media("(prefers-reduced-motion: reduce)")

// A run's leads stay up after it has stopped, since they're what a builder works from.
var last_leads: List<Lead> = []

// Whether the machine has been changed since the run that measured its leads.
pub var are_leads_stale = false

pub live leads = @stage.playback.map(shown => shown.stopwatch.leads()) else @last_leads
pub live verdict: Verdict? = @stage.playback?.run.verdict
pub live trace = if @stage.playback is some(shown) { Trace.of(shown.run, shown.tape) } else { none }
pub live seal = @stage.seal()
pub live has_crashed = @verdict is some(:crashed(_))

// The tick that's shown, and the first and the last that can be.
pub live tick = @stage.playback?.tick else 0
pub live earliest_tick = @stage.playback?.tape.first_tick else 0
pub live furthest_tick = @stage.playback?.run.tick else 0

pub live is_looking_back = @stage.playback is some(shown) and shown.is_looking_back()
pub live can_step_back = @tick > @earliest_tick
pub live is_at_wreck = @stage.playback is some(shown) and shown.is_at_wreck()
pub live is_moving = @pace != :paused and not @is_at_wreck
pub live is_filming = @is_at_wreck and not film.is_over
pub live is_replaying = @is_filming and film.is_in_replay

pub fn set_speed(chosen: Speed) { @speed = chosen }

// Opens a bench with a design on it, and forgets what was measured on the last one.
pub fn open(bench: Bench, design: Design) {
  @stage = Stage(bench)
  _ = @stage.change(design)
  operate(:stop)
  @last_leads = []
  @are_leads_stale = false
}

// Puts another design on the board, which ends the run, unless the bench objects to it.
pub fn change(wanted: Design) -> Objection? {
  measured = @leads
  if @stage.change(wanted) is some(objection) { return objection }
  operate(:stop)
  @last_leads = measured
  @are_leads_stale = true
  none
}

// Starts a showpiece's run with the marbles already spread over the track. It waits to be played if
// the person has asked for less motion.
pub fn show_off() {
  if not @stage.bench.is_showpiece or not @stage.start() { return }
  @stage.skip(head_start_turns * @stage.design.beat)
  @pace = if @wants_less_motion { :paused } else { :playing }
}

// Shows a link's moment. The stage is left alone until it's found, so a false link shows and earns
// nothing.
pub fn go_to(moment: Str) -> Arrival {
  mark = bookmark.decode(moment) else return :no_such_moment
  machine = @stage.design.machine() else return :no_such_moment
  found = await search.run_toward(mark, machine) else return :given_up
  if not @stage.show(found, mark) { return :no_such_moment }
  @are_leads_stale = false
  if @has_crashed and @is_looking_back { film.end() } else { film.rewind() }
  @pace = if mark.is_moving and not @wants_less_motion { :playing } else { :paused }
  :shown
}

// Every use of the run comes through here, so each one gives up any search for a moment.
pub fn operate(control: Control) {
  search.give_up()
  match control {
    :play_or_pause => play_or_pause()
    :step => step()
    :look_at(wanted) => look_at(wanted)
    :skip => skip()
    :replay => replay()
    :stop => stop()
  }
}

pub fn step_back() {
  if @can_step_back { operate(:look_at(@tick - 1)) }
}

// Makes sure that there's a run, and sets its pace. An open track has no run.
fn proceed(pace: Pace) {
  if @stage.playback is none and not @stage.start() { return }
  @are_leads_stale = false
  @pace = pace
}

// At the wreck, this runs the machine again.
fn play_or_pause() {
  if @is_at_wreck { stop() }
  proceed(if @is_moving { :paused } else { :playing })
}

fn step() {
  proceed(:paused)
  for cell in @stage.step() { chimes.near_miss(cell) }
}

// Pauses the run, if there is one, and shows a tick that it has had.
fn look_at(wanted: Int) {
  @stage.look_at(wanted)
  @pace = :paused

  // A crash that's still to come keeps its film.
  if @has_crashed { film.end() }
}

fn skip() {
  @stage.look_at(@furthest_tick)
  proceed(:skipping)
}

fn replay() {
  @stage.look_at(@furthest_tick)
  film.go_to_replay()
}

fn stop() {
  @last_leads = @leads
  @stage.stop()
  @pace = :paused
  film.rewind()
}

task announce_verdict {
  restart on @verdict

  if @has_crashed { chimes.crash() } else if @seal is not none { chimes.seal() }
}

task keep_time {
  run while @is_moving or @is_filming

  var last_frame = await Window.next_frame()
  loop {
    now = await Window.next_frame()
    seconds = min(now - last_frame, longest_frame_ms) / 1000.0
    if @is_at_wreck { film.play(seconds) } else { pass_time(seconds) }
    last_frame = now
  }
}

fn pass_time(seconds: F64) {
  if @pace == :skipping {
    @stage.skip(skipped_ticks_per_frame)
    if @verdict is not some(:undecided) { @pace = :playing }
  } else {
    for cell in @stage.play(seconds * @speed.ticks_per_second) { chimes.near_miss(cell) }
  }
}
