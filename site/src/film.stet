// How far the film of a crash has got. It waits at its start until the player shows the wreck, and
// replay.stet says what's in it.
import ./replay { Shot, film_end, replay_start, shot_at }
import ./rules/machine { Crash }

// A film that's over stays over, whether it played to its end or was cut short.
type Position = at(seconds: F64) | over

var position = Position.at(0.0)

pub live is_over = @position is :over
pub live is_in_replay = @position is :at(seconds) and seconds >= replay_start

pub fn rewind() { @position = :at(0.0) }
pub fn go_to_replay() { @position = :at(replay_start) }
pub fn end() { @position = :over }

pub fn play(passed: F64) {
  :at(seconds) = @position else return
  @position = if seconds + passed < film_end { :at(seconds + passed) } else { :over }
}

// Once the film is over, its last shot stays up.
pub fn shot_of(crash: Crash) -> Shot {
  shot_at(if @position is :at(seconds) { seconds } else { film_end }, crash)
}
