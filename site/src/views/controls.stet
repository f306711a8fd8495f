// The buttons that run a machine.
import icons { Icon }

import ../player { Speed }
import ../search
import ../workbench

live can_run = workbench.machine is not none
live can_step = @can_run and not player.is_at_wreck
live can_skip = @can_step and (player.seal is none or player.is_looking_back)

pub fn skip() {
  if @can_skip { player.operate(:skip) }
}

live play_label = if player.is_moving {
  "Pause"
} else if player.is_at_wreck {
  "Run again"
} else if player.stage.playback is not none {
  "Resume"
} else {
  "Run"
}

pub view Controls() {
  <div class="controls">
    <button class="primary play" disabled={not @can_run} on.click={player.operate(:play_or_pause)}>
      <Icon name={if player.is_moving { icons.pause } else { icons.play }}/>
      {@play_label}
    </button>
    <button
      class="icon"
      aria-label="One tick back"
      data-tip="One tick back"
      disabled={not player.can_step_back}
      on.click={player.step_back()}
    >
      <Icon name={icons.step_back}/>
    </button>
    <button
      class="icon"
      aria-label="One tick"
      data-tip="One tick"
      disabled={not @can_step}
      on.click={player.operate(:step)}
    >
      <Icon name={icons.step_forward}/>
    </button>
    <button
      class="icon"
      aria-label="Stop"
      data-tip="Stop, and put the marbles back"
      disabled={player.stage.playback is none and not search.is_under_way}
      on.click={player.operate(:stop)}
    >
      <Icon name={icons.square}/>
    </button>
    if player.has_crashed {
      <button class="skip-or-replay" on.click={player.operate(:replay)}>
        <Icon name={icons.rewind}/>"Replay the crash"
      </button>
    } else {
      <button class="skip-or-replay" disabled={not @can_skip} on.click={skip()}>
        <Icon name={icons.fast_forward}/>
        "Skip to the verdict"
      </button>
    }
    <div class="segmented speeds" role="group" aria-label="Speed">
      for speed in Speed.all {
        <button aria-pressed={speed == player.speed} on.click={player.set_speed(speed)}>
          {speed.label}
        </button>
      }
    </div>
  </div>
}
