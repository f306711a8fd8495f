import ./playback { Playback }
import ./rules/samples { crossed_board, machine_for, run_until }

test "the replay shows the run's own last five ticks, slowly, and ends on the crash" {
  machine = machine_for(crossed_board(:ramp), beat: 2)
  var playback = Playback(machine)
  playback.skip(999)
  :crashed(crash) = playback.run.verdict else panic("there was no crash")

  // The crash is on tick 29, and each replayed tick takes 0.8 seconds.
  for (seconds, tick) in [
    (0.5, 29), (0.9, 24), (1.6, 24), (1.8, 25), (4.8, 28), (5.0, 29), (9.0, 29),
  ] {
    snapshot = playback.snapshot_before(shot_at(seconds, crash).ticks_back)
    expect snapshot.state == run_until(machine, tick).state and 0.0 <= snapshot.fraction < 1.0
  }

  expect shot_at(0.5, crash).camera == Camera {} and shot_at(film_end, crash).camera == Camera {}
  expect shot_at(4.0, crash).camera.zoom > 2.0
}
