// The slider that looks back through a run.
import ../player

// With no run, it's empty and disabled.
pub view Rewind() {
  <div class="rewind">
    <p role="status" class.active={player.is_looking_back}>
      if player.is_looking_back {
        "Looking back from tick {player.furthest_tick.with_commas()}"
      } else {
        "Slide to an earlier tick"
      }
    </p>
    // A press pauses the run, so that the slider's range holds still under it.
    <input
      type="range"
      aria-label="Look back"
      min={player.earliest_tick}
      max={player.furthest_tick}
      value={player.tick}
      disabled={player.verdict is none}
      on.pointerdown={player.operate(:look_at(player.tick))}
      on.input={player.operate(:look_at(value))}
    />
  </div>
}
