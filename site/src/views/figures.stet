// The run's numbers, on the tick that's shown.
import ../player
import ../rules/machine { is_in_tray }
import ../workbench

live near_misses = player.stage.playback.map(shown => shown.frame().near_misses) else 0
live points = player.stage.playback.map(shown => shown.points()) else 0

live marbles = player.stage.playback.map(shown => shown.frame().state.marbles)
live in_screw = @marbles.map(spots => spots.count(spot => spot is :screw(_))) else 0
live on_track = @marbles.map(spots => spots.count(spot => spot is :track(_, _))) else 0
live in_tray = @marbles.map(spots => spots.count(is_in_tray)) else workbench.design.marble_count

pub view Figures() {
  <dl class="figures">
    <Figure name="Tick" number={player.tick}/>
    <Figure name="Near misses" number={@near_misses}/>
    <Figure name="Points" number={@points}/>
  </dl>
  <dl class="figures whereabouts" aria-label="Where the marbles are">
    <Figure name="In the screw" number={@in_screw}/>
    <Figure name="On the track" number={@on_track}/>
    <Figure name="In the tray" number={@in_tray}/>
  </dl>
}

view Figure(name: Str, number: Int) {
  <div><dt>{name}</dt><dd>{number.with_commas()}</dd></div>
}
