// Says how the run stands.
import icons { Icon }

import ../player
import ../rules/machine { Crash }
import ../rules/run { Seal }

pub view Verdict() {
  <div class="verdict" role="status">
    match player.verdict {
      none => <Note title="Ready to run">"The track is closed. Will it run forever?"</Note>
      some(:undecided) => <Undecided/>
      some(:crashed(crash)) => <Crashed crash={crash}/>
      some(:endless(seal)) => <Endless seal={seal}/>
    }
  </div>
}

view Note(title: Str, children: view(), ...div) {<div ...><h3>{title}</h3><p>children()</p></div>}

view Undecided() {
  live title = match player.pace {
    :paused => "Paused"
    :playing => "No crash yet"
    :skipping => "Skipping ahead…"
  }

  <Note title={@title}>
    "It earns its seal when every marble is back where it once was, all at the same moment."
  </Note>
}

view Crashed(crash: Crash) {
  shown = player.playback else return
  piece = shown.run.machine.piece_at(crash.cell).title().lower_ascii()

  <Note class="crashed" title="Crash!">
    "Two marbles met in the {piece} at {crash.cell.name()}, on tick {shown.run.tick.with_commas()}."
  </Note>
}

view Endless(seal: Seal) {
  <WaxSeal/>
  <Note class="endless" title="Endless · thrill {seal.thrill().with_commas()}">
    "Tick {(seal.from + seal.period).with_commas()} was exactly like tick {seal.from.with_commas()}. "
    "The loop is {seal.period.with_commas()} ticks long, with "
    "{seal.near_misses.with_noun("near miss", "near misses")}."
  </Note>
}

pub view WaxSeal() {
  <div class="wax-seal" aria-hidden="true"><Icon name={icons.infinity}/></div>
}
