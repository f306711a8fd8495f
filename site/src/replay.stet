// The film of a crash: the impact, and then the last few ticks again, slowly and close up.
import ./picture/camera { Camera }
import ./picture/layout { center_of }
import ./picture/motion { moment_of_impact }
import ./picture/point { eased }
import ./picture/wreck { Wreck }
import ./rules/machine { Crash }

const replayed_ticks = 5
const ticks_per_second = 1.25

// The film's moments, in seconds after the crash.
pub const replay_start = 0.9
const second_impact = replay_start + (F64(replayed_ticks) + moment_of_impact) / ticks_per_second
const pull_back = second_impact + 1.3
pub const film_end = pull_back + 0.7

const burst_seconds = 0.8
const close_in_seconds = 1.5

// One frame of the film. `ticks_back` is how long before the start of the crash's tick it is.
pub data Shot { ticks_back: F64, camera: Camera, wreck: Wreck }

pub fn shot_at(seconds: F64, crash: Crash) -> Shot {
  is_approaching = replay_start <= seconds < second_impact
  ticks_to_impact = if is_approaching { (second_impact - seconds) * ticks_per_second } else { 0.0 }
  since_impact = if seconds < replay_start { seconds } else { seconds - second_impact }
  burst: F64? = if is_approaching { none } else { min(since_impact / burst_seconds, 1.0) }
  Shot {
    ticks_back: ticks_to_impact - moment_of_impact,
    camera: Camera.closing_on(center_of(crash.cell), closeness_at(seconds)),
    wreck: Wreck { first: crash.first, second: crash.second, burst },
  }
}

fn closeness_at(seconds: F64) -> F64 {
  eased((seconds - replay_start) / close_in_seconds)
    - eased((seconds - pull_back) / (film_end - pull_back))
}
