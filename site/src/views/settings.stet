// The screw's beat, and the number of marbles.
import ../rules/design { Design }
import ../rules/machine {
  Beat, MarbleCount, fastest_beat, fewest_marbles, most_marbles, slowest_beat,
}
import ../workbench

fn set_beat(beat: Beat) { workbench.change(Design { ..workbench.design, beat }) }

fn set_marble_count(marble_count: MarbleCount) {
  workbench.change(Design { ..workbench.design, marble_count })
}

pub view Settings() {
  <fieldset
    class="settings"
    aria-label="The machine's settings"
    disabled={workbench.bench.is_bolted()}
  >
    <label>
      "The screw turns every"
      <select value={workbench.design.beat} on.change={set_beat(value)}>
        for beat in fastest_beat..=slowest_beat { <option value="{beat}">"{beat} ticks"</option> }
      </select>
    </label>
    <label>
      "Marbles"
      <select value={workbench.design.marble_count} on.change={set_marble_count(value)}>
        for count in fewest_marbles..=most_marbles { <option value="{count}">"{count}"</option> }
      </select>
    </label>
  </fieldset>
}
