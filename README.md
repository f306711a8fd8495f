# The Endless Marble Run

Build a marble run that looks doomed, and time it so that it never crashes. A screw lifts up to
three dozen marbles at a steady beat, and they come down through your ramps, spirals and level
crossings. Near misses score points. A crash is replayed slowly, and a run whose whole state repeats
earns its seal.

It's a web page, written in Stet and drawn on a 2D canvas. Stet's pages are experimental, and this
one has only been tried in Chromium.

    stet run --watch      # serves it at http://127.0.0.1:8080
    stet test --scripts   # needs Node 22.15 or later, Chromium and Python 3
    stet prove
    stet release          # writes the site to site/dist

## Using it

The page opens on one of three showpieces. There are also eight challenges, and a workshop.

- **Build** by dragging with the Ramp tool. Drag out of a track to split it with a rocker, over one
  to make a crossing, and into one to join it.
- **Zoom** with two fingers, whichever tool you hold, or with the zoom's buttons.
- **Time it** by tapping zigzags, spirals and bowls onto the track.
- **Run it,** or skip to the verdict. The diamond on each crossing shows the fewest ticks that have
  come between marbles on its two paths, and which side came first. A gold 1 is a near miss. Each
  join shows the same on a square.
- **Trace a crash** along its two marbles' ways. The leader's is a solid line, the follower's is
  dashed, and shared track has both.
- **Look back** with the slider, or with One tick back.
- **Share** copies a link that holds the whole machine, and with a run, the moment that you're
  looking at. Your designs, their steps of Undo and your best scores stay in your browser.

"How it works" lists the keys, which are enough to build and run a machine.

## The rules

These come from SPEC.md.

1. The number of marbles never changes.
2. Each turn of the screw accepts one marble at most.
3. Two marbles in a crossing on the same tick always crash.
4. A run is called endless only after its complete state repeats exactly.

These were decided here.

- Marbles roll left, right or down. A machine runs only if every way leads from the screw to the
  tray. Pieces that no marble can reach are ignored.
- On track that marbles can reach as it begins, a drag makes the same rockers and crossings as it
  would with no unreachable pieces on the board. It splits and crosses unreachable track too, where
  every piece that points at a cell counts as feeding it. A tap with the Ramp or the Rocker does heed
  unreachable neighbors when it chooses a direction.
- A zigzag takes 2 ticks, a spiral 3, a bowl 5, and any other piece 1. Every piece has room for one
  marble, so rule 3 holds for them all.
- A rocker sends marbles its two ways in turn, and starts each run on its first.
- A machine has 12 to 36 marbles, and its screw turns every 2 to 6 ticks.
- The screw has 10 pockets, so a marble rolls out into A1 just 10 turns after it's accepted.
- A marble takes 14 ticks to roll down the tray, and the screw can accept it from the tick after.
  Marbles wait there in the order that they came, which doesn't count as touching. If the tray is
  empty as a turn ends, or its front marble is still rolling, that pocket goes up empty. That's what
  undoes Borrowed Time. A run starts with every marble in line, and none rolling.
- The complete state is where each marble is, how each rocker is tipped, and how far the screw has
  turned. Marbles have their own colors, so two that have traded places aren't a repeat. That can
  make a loop very long.
- A run has no time limit, a skip never gives up, and rockers aren't limited. Each rocker in a chain
  doubles the loop, so with 15 the seal can take three minutes of skipping, and with more, hours.
- The seal may come a little after the very first repeat, since only some earlier states are kept.
  It's late by at most 8 ticks, or a quarter of the ticks before the loop began if that's more.
- A near miss is a marble entering a crossing one tick after another went across its path. It's
  worth 10 points, unless there's a crash on that tick. A sealed machine's *thrill* is its points
  per 100 ticks of its loop, rounded down.
- A crash stays until Stop, Run again or a change. One tick goes no further.
- A crash is traced for the two marbles that its replay rings, on their present trips. The *leader*
  entered A1 first, and the *follower* later. The verdict gives the tick when each did, the ticks
  that each then took to enter the crash's piece, and the rocker where their ways first parted.
- Both ways stay on the board until the run ends. Except during a replay, pointing at a piece on one
  gives the ticks when those marbles entered it. A drag that alters the board hides them, as it does
  the marbles.
- A *join* is any piece but a crossing that marbles can enter from two or three sides. A track that
  no marble can reach doesn't count as a side.
- At a crossing or a join, a side's *lead* is the fewest ticks so far from a marble's last tick there,
  having come from that side, to the next entry from another side. It's 0 if that entry came before
  the marble had left, and marbles that enter together give both their sides 0.
- A crossing's diamond, or a join's square, shows the least lead and marks the sides that have it. A
  join is never gold, and scores nothing.
- Leads outlast their run, faded, wherever there's still a crossing or a join. After a change, an
  Undo or a Redo in this tab, the readout says that they're from before it, until the next run.
- One tick back and the slider pause the run, end any replay, and reach 1,000 ticks back from the
  run's *furthest* tick, or to tick 0. Skipped ticks and a showpiece's head start count. Just pressing
  the slider pauses too, so that its range holds still.
- While looking back, the marbles, rockers, screw and figures are those of the tick shown. The
  verdict, the ways and the leads are those of the furthest. The wreck shows only on its own tick,
  and earlier in their trips the leader and the follower are marked.
- Resume and One tick go forward from the tick shown, and the main button says Pause while the run
  catches up. Coming to a crash or a seal again doesn't restart its film or its stamp.
- Skip to the verdict and Replay the crash first return to the furthest tick. So while looking back,
  a skip works even if there's a verdict already.
- Looking back never changes a verdict, a score or what happens next, and stores no step of Undo.
- Any change to a machine ends its run, and so do Undo and Redo. A drag isn't a change until it's
  let go. It follows only the mouse, finger or keys that began it, and Escape drops it.
- With any tool, two fingers on the board zoom and move the picture as they do with Look. The second
  drops the first one's drag, and no device can begin to build until every finger has lifted. But
  fingers neither drop a drag by the mouse or the keys, nor move the picture during one.
- Each bench, a shared machine's too, keeps its own last 100 steps of Undo and Redo. They outlast a
  change of bench, a reload and closing the tab. Start over is one step, and doesn't ask first. A new
  change empties Redo, and just opening a bench or a link stores no step.
- Undo gives back exactly the machine that the bench had before its latest change, and Redo the one
  after. Neither changes another bench, or lowers a best thrill.
- Undo and Redo stop at a saved step that's damaged, or that the bench wouldn't allow. Worse damage to
  the steps can cost the other steps too, but never a saved design or a best thrill.
- Building, Undo and Redo go on while the storage is full, in that tab alone. Once there's room, the
  tab's next change, Undo, Redo or seal saves that work, its steps and its thrills, and keeps what
  other tabs have saved. The storage holds about 300 benches of 100 steps each.
- If another tab has changed a bench that has unsaved work, that's a missed change. The unsaved work
  stays until the tab next saves, on any bench, and then it takes the other's change and says so.
  Savings that have been wiped don't count as a change.
- Tabs on one bench share its design and its steps, so Undo takes back its latest change, whichever
  tab made it. A tab that has missed another's change takes it, in place of its own next one, even
  an Undo or a Redo, and says so.
- After a key moves the cursor or uses the tool, the cursor's whole cell is in view. If it has to,
  the picture pans at the same scale, clear of the zoom's buttons, the page scrolls, or a crash's
  replay ends.
- The picture doesn't follow a hovering mouse, and neither the cursor's keys nor a crash move it
  under a pressed mouse or finger. Meanwhile, a key that would go or build out of sight does nothing.
- Nothing that the page comes to say moves or resizes the board, in any window, scrolled or not. So
  in a narrow window, text that can change goes below the board. The scroll bar always has its room,
  and a scrolled page whose text shrinks keeps blank space at its foot.
- On a phone that's held sideways, the tools and the run go beside the board. That's any window
  that's wider than it's tall, and under both 960 pixels wide and 480 tall. With a touch screen the
  buttons keep their larger size, and the page still never scrolls sideways.
- On a phone that's under 960 pixels across, upright or sideways, the slider and the whole board can
  be seen together.
- A bench's best thrill is the highest that a seal has earned there, whichever design earned it.
  One that's edited by hand in the browser's storage is believed.
- Changed shared machines aren't listed. Each says that the link that it came in leads back to the
  changes in this browser, and that Share makes a link to the changed machine.
- With a run on the board, Share's link has a *moment* after the machine: the tick shown, the
  furthest tick, the verdict, and whether the run was moving. A skip counts as moving. Share never
  pauses or alters a run, and with no run its link has just the machine.
- A link opens at its moment, in place of the head start. It's paused unless the run was moving, and
  always for someone who has asked for less motion. A link to the wreck plays its film. One that
  looks back from a crash doesn't, even on coming to the wreck, just as on the page that shared it.
- **A link's verdict is never taken on trust,** because of rule 4. The page runs the machine again to
  the furthest tick, out of sight, and shows the moment only if it comes to the same verdict. There's
  no limit on the tick. It goes at a skip's pace, which is half a minute for a million ticks at best.
  Meanwhile the page shows how far it has got. Stop, running, stepping, looking back, a change or a
  press on the slider, even while it's disabled, gives the moment up. A reload goes to it again.
- A moment can't be shown if it's damaged, if the machine's run doesn't have it, or if the machine
  has been changed in this browser, whose changes are kept. The link then opens as one without a
  moment would, and says so.
- Links to one machine lead to one bench, whatever their moments. Going to another moment in a tab
  shows it. Going to a link that has none leaves that bench's run as it is.
- On a bolted bench, the only change is to put a limited number of slow pieces in place of ramps.

## Limits

These faults and gaps are known, and are still open.

**Building**

- A crossing has to be drawn in one drag. If you let go beside the track and go on from there, you
  get a rocker that's also a join.
- On a zoomed board, a drag past the frame builds or erases out of sight.
- On a Cyrillic keyboard, Ctrl+Z works but R doesn't.

**Watching a run**

- While a replay has closed in on a crash, pointing at a piece describes another cell.
- Another tab's change to the bench wipes its leads.
- A skip waits while its tab is hidden, so a long one has to be kept in sight.
- If the browser's graphics are reset, the board vanishes and the marbles smear, until a piece is
  changed.

**Saving**

- If two tabs save within a few milliseconds, one change may be lost, even on different benches. The
  browser's storage has no lock.
- One damaged character in a saved thrill, or a save that's cut short before its steps, costs every
  bench its design. The page says nothing, and offers no way back to the old text, which is kept
  under `marble-run.unread`.

**Links**

- If the browser won't copy Share's link, the page says so, but doesn't show the link.
- A late moment is slow to open, however short its loop. A million ticks take half a minute at best.
- Touching the disabled slider, even to scroll, gives up the search for a moment without a word.
- Going to the link that's already open doesn't bring its moment back, though a reload does.

**Phones**

- "Next challenge" and "Try a challenge" leave the page scrolled down, so the new challenge's
  instructions and board can be out of sight.
- A phone that's 960 pixels or more across gets the desktop's layout, so its board may be too tall to
  be seen whole.

## What's proved

These hold for every closed track, beat and number of marbles.

**The marbles** (machine, laws, timing and flow, in site/src/rules/)

- A run starts with its marbles in line. It always has all of them, and each is in the tray, in the
  screw or on a piece. None runs off a loose end.
- The screw accepts a marble only as a turn ends, once a beat, and never two. It does accept one if
  one is waiting at the front of the tray.
- Two marbles on one piece, such as a crossing, are always a crash, and nothing else is. Until then,
  no two marbles share a piece, a pocket of the screw or a place in the tray.
- The screw takes 10 turns, the tray 14 ticks, and each piece its own time. A marble leaves a piece
  the way that it points, and a rocker tips just when a marble goes through.
- No marble is stranded. Each move to another piece brings it nearer to the tray, and the line there
  keeps its order and always has a marble at its front, unless it's empty.

**The verdict** (run, loops and scoring)

- A run stops at its first crash, and its verdict names two marbles that met, and their cell.
- A seal is given only once the run has reached the same complete state twice, with no crash.
- **A sealed machine never crashes, at any later tick,** and it keeps its seal.
- **Every repeat is noticed.** A run that repeats before any crash has its seal, no later than the
  rules allow, and the seal gives the shortest loop.
- A run counts every near miss once, and a seal counts just those in its loop. A near miss, the
  points and the thrill are as the rules define them.

**Looking back, and a crash's trace** (playback, rules/tape and rules/trace)

- **However a tick is reached, its marbles, rockers, screw, near misses and points are exactly those
  that the run had on it.** Every tick can be reached, up to 1,000 back from the furthest, or to 0.
- Going back to a tick changes neither the design nor the run's verdict, score or leads. Nor does One
  tick, as far as the furthest tick. That Resume leaves them alone too is only tested.
- One tick goes forward by exactly one, except at the wreck.
- **A traced way is the one that its marble really took,** from the screw to the crash on its present
  trip, with every piece in order and the true tick of each. The ticks that are kept cover any trip.
- Every crash has a trace, and nothing else does. It's of the verdict's two marbles, and the follower
  didn't enter A1 before the leader. Finding where they parted is only tested.

**A link's moment** (rules/bookmark, playback and stage)

- A shared moment has the tick shown and the furthest tick, and reads back from its text as it was.
- **A moment is shown only on a real run of the design on the board,** on exactly the link's tick and
  furthest tick. So no link can forge a seal or a thrill. That the design on the board is the link's
  machine, and that a true moment is always found, are only tested.
- A moment is refused if that run's verdict isn't the one that the link names, and any run that's on
  the board then stays as it was. How a verdict is named, as in `crash-E5`, is only tested.

**The page** (stage, savings, work, rules/bench, rules/code and picture/)

- **The run that the page holds is always that of the design on the board,** and any change ends it.
- A bolted bench keeps its route, its beat and its number of marbles, and no change gives it more
  slow pieces than it allows.
- **Undo after a change gives back exactly the machine from before it,** and keeps up to 99 earlier
  steps. Redo takes back an Undo, and Undo a Redo. A new change leaves nothing to redo. Putting that
  machine on the board is only tested, and so is that each bench allows the design that it starts with.
- A change, an Undo or a Redo is recorded if the bench allows it and the tab hasn't missed another
  change, and otherwise it isn't. It alters no other bench's design or steps, and no best thrill.
- Merging a tab's unsaved work with what's stored keeps its design and steps on each bench, unless
  another tab has built there since. Then it keeps the other's, and reports that bench. Every other
  bench stays as it's stored, and no stored or newly earned best thrill is lowered.
- A design's code, in a link or in a saved step, reads back as that design.
- Recording a seal leaves its bench with the higher of that seal's thrill and its best so far.
  It alters no design and no other bench's best, and nothing is recorded without a seal.
- The picture gives every marble a position and a hue of its own, at least 9° from any other. That
  it's the right position, and that the marble shows there, are only tested.

### Where the proofs stop

- They say what a run holds after each tick, and not how long a verdict takes. It isn't proved that
  every machine repeats or crashes in a time that anyone would wait.
- Only the step of the marbles is proved not to panic. Other indexes and sums, such as the count of
  ticks, are checked at run time where the compiler can't prove them.
- They don't cover the controls or the screen. That a button, a key or a drag asks for the right
  thing, and that the text and the canvas show the result, are only tested.
- **It isn't proved that work is kept.** The proofs are about a tab's own record of the designs,
  steps and best thrills, and how it's merged. Saving that in the browser, noticing that a save has
  failed, and reading it back are only tested. Work can be lost if a tab is closed or reloaded before
  it has saved, if the storage is damaged, or if two tabs save at once, even on different benches.
- They're about the source, and take the compiler's JavaScript on trust. See the last section.

## What's only tested

- That a closed track is never refused, and that each fault is explained.
- The tools, opening a link, that a bolted bench takes the slow pieces that it should, and that each
  challenge can be met.
- That unreachable pieces make no difference to a drag on reachable track, on generated boards.
- Which pieces are joins, and the leads, which are compared with a plain model on generated machines.
- The rocker where two ways parted, and the ticks that the verdict and the readout take from a trace.
- That looking back pauses the run and ends a replay, and that a film or a stamp isn't restarted.
- That a shared moment is found again with the same verdict and leads, on generated runs. Its pace
  and its film, what a false or a damaged one does, giving one up, and that Share leaves a run alone.
- Reading the savings back from the browser, whether they're whole, damaged or from an older page.
  Undo and Redo are compared with a plain model, as two tabs reload, close and change bench. So is
  what three tabs show and save, as the storage fills and empties.
- That the cursor's cell is in view after each key, and that the picture holds still under a press.
- That a pinch builds nothing, and moves the picture alike with every tool, for random fingers.
- That the board holds still as the page's text changes, in five windows, at the top of the page and
  at its bottom. site/test/scroll_bars.mjs tries four, with scroll bars that take up room.
- That every bench's first screen shows the whole board, at least 260 pixels tall, with the tools,
  Undo, Run, the slider and the verdict's heading, at 800 by 400 and at 667 by 375. The slider and
  the board fit together on five more phones. Each is tried with a mouse and with a touch screen.
- That a crash or a seal outlasts the other keys and buttons, and that a drag isn't disturbed by
  another device or by a crash.
- The page's controls and figures. After each step of a long visit, the verdict, the wax seals and
  the best thrill are compared with a plain model. Runs are compared with that model too, on
  generated machines, and so are the page's verdicts on 16 more.
- The picture. The canvas is read back to see that all 36 marbles are there, at rest and on one tick
  of a run, each in its own color, and that a crash rings the right two. Marbles aren't drawn
  overlapping, except as they crash. The badges, the ways and the marks on their marbles are read
  back too.

No test listens to the sounds, or watches the seal's animation.

## The code

| In site/src/ | |
|-|-|
| rules/ | The board, the track, a tick, a run, its tape, its leads, its trace and a link's moment, with their proofs |
| building/ | What each tool and gesture does to a board |
| benches/ | The showpieces and challenges, as sketches in text |
| picture/ | Turns a `Scene` into a drawing on the canvas |
| stage, work, savings | A design with its run, a design with its steps, and what's saved, with their proofs |
| player, workbench, hand, shelf | The page's state: the stage and its pace, Undo, the tool in use, and storage |
| playback, replay, chimes, commands | A run between ticks or looked back at, the film of a crash, the sounds and the keys |
| views/ | The markup, and the part of the board that's in view |

It uses Stet's look, icons, menus, dialog, toasts, tooltips, shortcuts, extra/zoomable and
extra/gestures. It leaves out widgets/tabs, since a dozen benches need menus and each has its own
address, extra/data_table, since it has no table, widgets/range_slider, which is for two thumbs, and
extra/undo, whose history can't be saved.

## Comparisons in JavaScript

In Stet 56, JavaScript gets some comparisons such as `piece == some(:crossing)` wrong, though native
code gets them right. So write `piece is some(:crossing)`. Two scripts in site/test/ guard that:

- comparisons.py refuses the ways of writing one that are known to go wrong. It reads the source as
  text, so it could miss a new way.
- javascript.sh runs the tests of the rules, the tools and the challenges as JavaScript. One of them
  changes each part of a state in turn, and checks that `==` notices, since a seal rests on that.
