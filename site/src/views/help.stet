// Explains the game.
import widgets/dialog
import widgets/shortcuts

import ../commands
import ../rules/machine { pocket_count, tray_ticks }
import ../rules/scoring { points_per_near_miss }
import ../rules/tape { reach }

var is_open = false

pub fn show() { @is_open = true }

pub view Help() {
  if @is_open {
    <dialog.Dialog class="help" aria-label="How it works" on.close={@is_open = false}>
      <h2 tabindex="-1" autofocus>"How it works"</h2>
      <Rules/>
      <Keys/>
      <footer>
        <button class="primary" on.click={@is_open = false}>"Back to the marbles"</button>
      </footer>
    </dialog.Dialog>
  }
}

view Rules() {
  <div class="topics">
    <Topic title="Close the track">
      "The screw lifts one marble a turn, at most, and lets it out at A1. Marbles roll left, right "
      "or down, and every way has to reach the tray under P10. Drag out of a track to split it with "
      "a rocker, over one to make a level crossing, and into one to join it."
    </Topic>
    <Topic title="Time it">
      "A zigzag takes 2 ticks, a spiral 3, a bowl 5, and any other piece 1. A piece has room for one "
      "marble, so two on the same piece on the same tick crash. The tray takes {tray_ticks} ticks, and "
      "the screw {pocket_count} turns. If no marble is ready, the screw turns empty."
    </Topic>
    <Topic title="Make it look doomed">
      "A marble that enters a crossing one tick after another went across its path has a near miss, "
      "worth {points_per_near_miss} points. The diamond on a crossing shows the fewest ticks that have "
      "separated two such marbles, so aim for a gold 1."
    </Topic>
    <Topic title="Earn the seal">
      "A run is endless once every marble, every rocker and the screw are exactly as they were on "
      "some earlier tick. That can take thousands of ticks, or millions with many rockers, so skip "
      "ahead if you like. A sealed machine's thrill is the points that it scores in 100 ticks, "
      "averaged over its loop."
    </Topic>
    <Topic title="Trace a crash">
      "Of the two marbles in a crash, the leader entered A1 first and the follower later. The "
      "leader's way has a solid line, the follower's a dashed one, and shared track has both. The "
      "verdict says how long each took and where they parted. Point at a piece on either way for "
      "the ticks when they entered it."
    </Topic>
    <Topic title="Time each side">
      "A join is any piece but a crossing that marbles can enter from two or three sides. At a "
      "crossing or a join, a side's lead is the fewest ticks from its marble's last tick there to "
      "the next entry from another side. Point at the piece for each lead. Its diamond, or a join's "
      "square, shows the least, with an arrow from each side that has it. Slowing that side "
      "shortens its lead, and slowing the other lengthens it. Joins score nothing."
    </Topic>
    <Topic title="Look back">
      "One tick back and the slider pause the run, and show any of the {reach.with_commas()} ticks "
      "before its furthest. The verdict, the ways and the leads stay as they are, and L and F mark "
      "a crash's leader and follower. Resume and One tick go forward again, and the run turns out "
      "just the same."
    </Topic>
    <Topic title="Share a moment">
      "Share copies a link to the machine. With a run on the board, it also has the tick that's "
      "shown, the furthest tick and any verdict, so a friend opens just what you see. It's paused "
      "unless your run was moving. Their page runs the machine again to check, so a very late moment "
      "takes as long as a skip. If they've changed that machine, they have to bring back the "
      "original and reload. To share the machine alone, press Stop first."
    </Topic>
  </div>
}

view Topic(title: Str, children: view()) {
  <section><h3>{title}</h3><p>children()</p></section>
}

view Keys() {
  <section>
    <h3>"Keys"</h3>
    <shortcuts.Sheet commands={commands.all}/>
    <p>
      "On the board, the arrows move the cursor and Enter uses the tool. Hold Shift to drag with the "
      "arrows. Space runs or pauses. To zoom, press Shift and Tab to reach the board's frame, and "
      "then +, -, 0 or the arrows."
    </p>
  </section>
}
