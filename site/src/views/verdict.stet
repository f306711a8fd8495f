// Says how the run stands.
import icons { Icon }

import ../player
import ../rules/machine { Crash }
import ../rules/run { Seal }
import ../rules/scoring { points_per_near_miss }
import ../rules/trace { Trace, Trip }
import ../rules/track { Fault, faults }
import ../search { Progress }
import ../workbench

pub view Verdict() {
  <div class="verdict" role="status">
    if search.progress is some(progress) {
      <Searching progress={progress}/>
    } else {
      match player.verdict {
        none => <Building/>
        some(:undecided) => <Undecided/>
        some(:crashed(crash)) => <Crashed crash={crash}/>
        some(:endless(seal)) => <Endless seal={seal}/>
      }
    }
  </div>
}

view Note(title: Str, children: view(), ...div) {<div ...><h3>{title}</h3><p>children()</p></div>}

// The tick is on a bar and not in the text, which a screen reader would repeat at every change.
view Searching(progress: Progress) {
  <Note title="Skipping ahead…">
    "The machine is being run to tick {progress.furthest_tick.with_commas()}, for the link's moment. "
    "Stop if you'd rather not wait."
    <progress aria-label="Ticks run" value={progress.tick} max={progress.furthest_tick}></progress>
  </Note>
}

view Building() {
  live found = faults(workbench.design.board)

  if @found.first() is some(fault) {
    <Note class="open" title="The track is open">
      {explain(fault)}
      if @found.size > 1 { " That's 1 of {@found.size} red marks." }
    </Note>
  } else {
    <Note title="Ready to run">"The track is closed. Will it run forever?"</Note>
  }
}

fn explain(fault: Fault) -> Text {
  match fault {
    :no_first_piece => "The screw lets marbles out at A1, so start a track there."
    :loose_end(cell, _) =>
      "Marbles would fall off at {cell.name()}. Lead them on to the tray, under P10."
    :head_on(cell) => "The piece at {cell.name()} would send marbles back the way that they came."
  }
}

view Undecided() {
  live title = match player.pace {
    :paused => "Paused"
    :playing => "No crash yet"
    :skipping => "Skipping ahead…"
  }

  <Note title={@title}>
    "A near miss at a crossing scores {points_per_near_miss} points. The seal comes when the whole "
    "machine repeats, with every color back in its place."
  </Note>
}

view Crashed(crash: Crash) {
  shown = player.stage.playback else return
  piece = shown.run.machine.piece_at(crash.cell).title().lower_ascii()

  <div>
    <Note class="crashed" title="Crash!">
      "Two marbles met in the {piece} at {crash.cell.name()}, on tick {shown.run.tick.with_commas()}."
    </Note>
    if player.trace is some(trace) { <Ways trace={trace}/> }
  </div>
}

// Each item has a sample of its line, which makes the list a key to the board.
view Ways(trace: Trace) {
  <ul class="ways">
    <li class="leader">"The leader {timing_of(trace.leader)}."</li>
    <li class="follower">"The follower {timing_of(trace.follower)}."</li>
    <li class="leader follower">
      match trace.parting() {
        some(rocker) => "They parted at the rocker at {rocker.name()}."
        none => "They came the same way."
      }
      " Shared track has both lines."
    </li>
  </ul>
}

fn timing_of(trip: Trip) -> Text {
  "entered A1 on tick {trip.start().with_commas()} and took {trip.ticks().with_noun("tick", "ticks")}"
}

view Endless(seal: Seal) {
  <WaxSeal/>
  <Note class="endless" title="Endless · thrill {seal.thrill().with_commas()}">
    "Tick {(seal.from + seal.period).with_commas()} was exactly like tick {seal.from.with_commas()}. "
    "The loop is {seal.period.with_commas()} ticks long, with "
    "{seal.near_misses.with_noun("near miss", "near misses")}. "
    "Thrill is its points per 100 ticks."
  </Note>
}

pub view WaxSeal() {
  <div class="wax-seal" aria-hidden="true"><Icon name={icons.infinity}/></div>
}
