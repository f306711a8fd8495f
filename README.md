# The Endless Marble Run

This is a game in a web page. You build a marble run that looks doomed, and time it so that it never
crashes. A screw lifts up to three dozen marbles at a steady beat, and they come down through your
ramps, spirals and level crossings. Near misses score points. A crash is replayed slowly, and a run
whose whole state repeats earns a seal, which says that it's endless.

To start it, you need Stet and Node 22.15 or later. Run this, and open http://127.0.0.1:8080.

    stet run --watch

The page opens on one of three showpieces, and also has eight challenges and a workshop. Each of
those is a *bench*, which keeps its own design and best score in your browser.

## Building and timing a machine

Time goes in *ticks*, and a cell is named by its column and row, such as G3. Try this first.

1. Open Challenges, and choose One Tick Apart. A rocker at G1 splits its marbles into two streams,
   which cross at G5.
2. Press "Skip to the verdict". The page says "Two marbles met in the crossing at G5, on tick 70."
   It replays the crash, and draws the way that each of them came.
3. Once the replay has ended, pick the Zigzag and tap G3. That holds one stream back by a tick.
4. Skip again. The page says "Endless · thrill 125", which meets the challenge. The loop is 2,584
   ticks long, with 323 near misses.
5. Point at G5. It says "above leads by 7, right by 1", so a marble from the right clears it just one
   tick before the next comes from above. The gold 1 on its diamond marks that near miss.

To lay track of your own, open the Workshop and drag with the Ramp. One drag can lead out of a track
to split it with a rocker, over it to make a crossing, and into it to join it. For example, drag
from H2 through J2, J7, G7 and G10 to H10. That machine crashes at H7, until you put a zigzag at J4.

Zigzags, spirals and bowls are the *slow pieces*, with which you time a machine. The slider looks
back through a run, and Share copies a link to what you see. "How it works" lists the keys, which
are enough to build and run a machine.

## The rules

These four come from SPEC.md.

1. The number of marbles never changes.
2. Each turn of the screw accepts one marble at most.
3. Two marbles in a crossing on the same tick always crash.
4. A run is called endless only after its complete state repeats exactly.

The rest were decided here. Each heading names its subject's files in site/src/page_tests/.

### The machine (running, picture)

- Marbles roll left, right or down. A machine runs only if every way leads from the screw to the
  tray, and its run ignores pieces that no marble can reach.
- A zigzag takes 2 ticks, a spiral 3, a bowl 5, and any other piece 1. Every piece has room for one
  marble, so rule 3 holds for them all.
- A rocker sends marbles its two ways in turn, and starts each run on its first.
- A machine has 12 to 36 marbles, and its screw turns every 2 to 6 ticks. The screw has 10 pockets,
  so a marble rolls out into A1 just 10 turns after it's accepted.
- A marble takes 14 ticks to roll down the tray, and the screw can accept it from the tick after.
  Marbles wait there in the order that they came, which doesn't count as touching. A run starts with
  all of them waiting. If none is ready as a turn ends, that pocket goes up empty, which is what
  undoes Borrowed Time.

### Verdicts and scores (verdicts)

- The complete state is where each marble is, how each rocker is tipped, and how far the screw has
  turned. Marbles have their own colors, so two that have traded places aren't a repeat.
- A run has no time limit, a skip never gives up, and rockers aren't limited. Each rocker in a chain
  doubles the loop, so with 15 the seal can take three minutes of skipping, and with more, hours.
- Only some earlier states are kept, so the seal may come after the very first repeat. It's late by
  at most 8 ticks, or a quarter of the ticks before the loop began if that's more.
- A near miss is a marble entering a crossing one tick after another went across its path. It's
  worth 10 points, unless there's a crash on that tick. A sealed machine's *thrill* is its points
  per 100 ticks of its loop, rounded down.
- A crash stays until Stop, Run again or a change. One tick goes no further.

### Crashes (crashes)

- A crash is traced for the two marbles that its replay rings, on their present trips. The *leader*
  entered A1 first, and the *follower* later. The verdict gives the tick when each did, the ticks
  that each then took to enter the crash's piece, and the rocker where their ways first parted.
- The leader's way is a solid line, the follower's is dashed, and shared track has both. They stay
  until the run ends, though a drag that alters the board hides them. Except during a replay,
  pointing at a piece on a way gives the ticks when those marbles entered it.

### Leads (leads)

- A *join* is any piece but a crossing that marbles can enter from two or three sides. A track that
  no marble can reach doesn't count as a side.
- At a crossing or a join, a side's *lead* is the fewest ticks so far from a marble's last tick there,
  having come from that side, to the next entry from another side. It's 0 if that entry came before
  the marble had left, and marbles that enter together give all their sides 0.
- A crossing's diamond, or a join's square, shows the least lead and marks the sides that have it. A
  diamond is gold for a lead of 1. A join is never gold, and scores nothing.
- Leads outlast their run, faded, wherever there's still a crossing or a join. After a change, an
  Undo or a Redo in this tab, the readout says that they're from before it, until the next run.

### Looking back (looking_back)

- One tick back and the slider pause the run, end any replay, and reach 1,000 ticks back from the
  run's *furthest* tick, or to tick 0. Skipped ticks and a showpiece's head start count. Just pressing
  the slider pauses too, so that its range holds still.
- The marbles, rockers, screw and figures are those of the tick shown, while the verdict, the ways
  and the leads are those of the furthest. The wreck shows only on its own tick, and earlier in their
  trips the leader and the follower are marked. Looking back never changes a verdict, a score or what
  happens next, and stores no step of Undo.
- Resume and One tick go forward from the tick shown, and the main button says Pause while the run
  catches up. Coming to a crash or a seal again doesn't restart its film or its stamp.
- Skip to the verdict and Replay the crash first return to the furthest tick. So while looking back,
  a skip works even if there's a verdict already.

### Building (building, drags)

- Any change to a machine ends its run, and so do Undo and Redo.
- A drag isn't a change until it's let go. It follows only the mouse, finger or keys that began it,
  and Escape drops it. While it alters the board, it hides the run's marbles.
- A crash never moves the picture under a pressed mouse or finger.
- On track that marbles can reach as it begins, a drag makes the same rockers and crossings as it
  would with no unreachable pieces on the board. It splits and crosses unreachable track too, where
  every piece that points at a cell counts as feeding it. A tap with the Ramp or the Rocker does heed
  unreachable neighbors when it chooses a direction.

### Zoom and the keys (zoom, keys)

- Two fingers zoom and move the picture with any tool, as they do with Look. The second drops the
  first one's drag, and no device can begin to build until every finger has lifted. But fingers
  neither drop a drag by the mouse or the keys, nor move the picture during one.
- After a key moves the cursor or uses the tool, the cursor's whole cell is in view. If it has to,
  the picture pans at the same scale, clear of the zoom's buttons, the page scrolls, or a crash's
  replay ends.
- The picture doesn't follow a hovering mouse, and the cursor's keys don't move it under a pressed
  mouse or finger. Meanwhile, a key that would go or build out of sight does nothing.

### Benches (benches)

- A bench's best thrill is the highest that a seal has earned there, whichever design earned it.
  One that's edited by hand in the browser's storage is believed.
- On a bolted bench, the only change is to put a limited number of slow pieces in place of ramps.

### Undo (undo)

- Undo gives back exactly the machine that the bench had before its latest change, and Redo the one
  after. Neither changes another bench, or lowers a best thrill.
- Each bench, a shared machine's too, keeps its own last 100 steps. They outlast a change of bench, a
  reload and closing the tab. Start over is one step, and doesn't ask first. A new change empties
  Redo, and just opening a bench or a link stores no step.
- Undo and Redo stop at a saved step that's damaged, or that the bench wouldn't allow. Worse damage to
  the steps can cost the other steps too, but never a saved design or a best thrill.

### Saving (saving, other_tabs, full_storage)

- Tabs on one bench share its design and its steps, so Undo takes back its latest change, whichever
  tab made it.
- The storage holds about 300 benches of 100 steps each. While it's full, building, Undo and Redo go
  on in that tab alone. Once there's room, the tab's next change, Undo, Redo or seal saves that work,
  its steps and its thrills, and keeps what other tabs have saved.
- A tab that has missed another's change takes it, in place of its own next change, Undo or Redo, and
  says so. That goes for a bench with unsaved work too, which stays until the tab next saves on any
  bench. Savings that have been wiped don't count as a change.

### Sharing (links, moments)

- Share's link holds the whole machine. With a run on the board it also has a *moment*: the tick
  shown, the furthest tick, the verdict, and whether the run was moving, as a skip is. Share never
  pauses or alters a run.
- Links to one machine lead to one bench, whatever their moments. Going to another moment in a tab
  shows it, and going to a link that has none leaves that bench's run as it is.
- Changed shared machines aren't listed. Each says that the link that it came in leads back to the
  changes in this browser, and that Share makes a link to the changed machine.
- A link opens at its moment, in place of the head start. It's paused unless the run was moving, and
  always for someone who has asked for less motion. A link to the wreck plays its film. One that
  looks back from a crash doesn't, even on coming to the wreck.
- **A link's verdict is never taken on trust,** because of rule 4. The page runs the machine to the
  furthest tick, however late, out of sight and at a skip's pace, and shows how far it has got. The
  moment can't be shown if that run doesn't have it, if it's damaged, or if the machine has been
  changed in this browser, whose changes are kept. The link then opens as one without a moment would,
  and says so.
- Stopping, running, skipping, stepping, replaying, looking back or a change gives up that search.
  So does a press on the slider, even while it's disabled. A reload goes to the moment again.

### Layout (layout, phones)

- Nothing that the page comes to say moves or resizes the board, in any window, scrolled or not. So
  in a narrow window, text that can change goes below the board. The scroll bar always has its room,
  and a scrolled page whose text shrinks keeps blank space at its foot.
- On a phone that's under 960 pixels across, upright or sideways, the slider and the whole board can
  be seen together. If such a window is wider than it's tall, and under 480 pixels tall, the tools
  and the run go beside the board. With a touch screen the buttons keep their larger size, and the
  page still never scrolls sideways.

## Limits

These faults and gaps are known, and are still open.

**Building**

- A crossing has to be drawn in one drag. If you let go beside the track and go on from there, you
  get a rocker that's also a join.
- On a zoomed board, a drag past the frame builds or erases out of sight.
- On a Cyrillic keyboard, Ctrl+Z works but R doesn't.

**Watching a run**

- While a replay has closed in on a crash, pointing at a piece describes another cell.
- Another tab's change to the bench wipes its leads.
- A skip waits while its tab is hidden, so a long one has to be kept in sight.
- If the browser's graphics are reset, the board vanishes and the marbles smear, until a piece is
  changed.

**Saving**

- If two tabs save within a few milliseconds, one change may be lost, even on different benches. The
  browser's storage has no lock.
- One damaged character in a saved thrill, or a save that's cut short before its steps, costs every
  bench its design. The page says nothing, and offers no way back to the old text, which is kept
  under `marble-run.unread`.

**Links**

- If the browser won't copy Share's link, the page says so, but doesn't show the link.
- A late moment is slow to open, however short its loop. A million ticks take half a minute at best.
- Touching the disabled slider, even to scroll, gives up the search for a moment without a word.
- Going to the link that's already open doesn't bring its moment back, though a reload does.

**Phones**

- "Next challenge" and "Try a challenge" leave the page scrolled down, so the new challenge's
  instructions and board can be out of sight.
- A phone that's 960 pixels or more across gets the desktop's layout, so its board may be too tall to
  be seen whole.

## What's proved

`stet prove` shows that these hold for every closed track, beat and number of marbles.

- **No marble is lost or stranded.** A run starts with them all in line, and each is always in the
  tray, in the screw or on a piece. Each move to another piece brings it nearer to the tray, whose
  line keeps its order and has no gap at its front.
- **The machine keeps time.** The screw accepts one waiting marble as each turn ends, and never
  another. The screw, the tray and each piece take the ticks that the rules give. A marble leaves a
  piece the way that it points, and a rocker tips just when one goes through.
- **Two marbles on one piece are always a crash,** and nothing else is. Until then, no two share any
  place. A run stops at its first crash, and names two marbles that met, and their cell.
- **A seal is given only for an exact repeat,** and a sealed machine never crashes or loses its seal.
  A run that repeats before any crash has its seal, no later than the rules allow, with the shortest
  loop.
- **Scores are as the rules define them.** A run counts every near miss once, and a seal counts just
  those in its loop.
- **Looking back is exact.** Every tick up to 1,000 back can be reached, and has the marbles, rockers,
  screw, near misses and points that the run had on it. Going back, or stepping as far as the furthest
  tick, changes no design, verdict, score or lead. One tick goes forward by one, except at the wreck.
- **Every crash has a true trace,** and nothing else has one. It has each piece and tick of its two
  marbles' present trips, and the follower didn't enter A1 before the leader.
- **No link can forge a seal or a thrill.** A shared moment reads back as it was. It's shown only on
  a real run of the design on the board, with the link's ticks and verdict. Otherwise the run that's
  there stays as it was.
- **The page's run is always that of the design on the board,** and any change ends it. A bolted
  bench keeps its route and its settings, and no change gives it too many slow pieces.
- **Undo gives back exactly the machine from before a change,** and keeps up to 99 earlier steps.
  Undo and Redo take each other back, and a new change leaves nothing to redo. A design's code, in a
  link or a step, reads back as that design.
- **A change, an Undo or a Redo is recorded** just when the bench allows it and the tab hasn't missed
  another. It alters no other bench and no best thrill. Recording a seal leaves its bench with the
  higher of that thrill and its best so far, and alters nothing else.
- **Merging keeps a tab's unsaved work,** unless another tab has built on that bench since. Then it
  keeps the other's, and reports that bench. Other benches stay as they're stored, and no stored or
  newly earned best thrill is lowered.
- **The picture gives every marble a position,** and a hue that's at least 9° from any other.

The proofs don't say how long a verdict takes. Only the step of the marbles is proved not to panic,
and other indexes and sums are checked at run time where the compiler can't prove them. The proofs
also take the compiler's JavaScript on trust, as the last section explains.

## What's only tested

- **It isn't proved that work is kept.** Saving it in the browser, noticing that a save has failed,
  and reading it back are only tested, partly against a plain model of several tabs. Work can be lost
  if a tab is closed or reloaded before it has saved, and in the ways that the limits give.
- **No proof covers the controls or the screen.** Tests check what each button, key, drag and pinch
  does, and read back the text and the canvas. So it's only tested that Undo puts its machine on the
  board, that Resume changes no verdict, and that each marble is drawn in the right place.
- **The layout** is tried in about a dozen windows, with a mouse and with a touch screen. At 800 by
  400 and 667 by 375, every bench's first screen has the whole board, at least 260 pixels tall, with
  the tools, Undo, Run, the slider and the verdict's heading.
- **Building** is only tested. That covers the tools, that a closed track is never refused, that each
  fault is explained, and that each challenge allows its own start and can be met.
- **Joins and leads** are compared with a plain model on generated machines, as are whole runs and
  the page's verdicts. Finding where two ways parted is only tested.
- **Opening a link** is only tested: that its machine goes on the board, how it names a verdict, that
  a true moment is always found, and giving up the search.

No test listens to the sounds, or watches the seal's animation. Stet's pages are experimental, and
this one has only been tried in Chromium, with its phones emulated.

## The code

    stet test --scripts   # also needs Chromium and Python 3
    stet prove
    stet release          # writes the site to site/dist

| In site/src/ | What it has |
|-|-|
| rules/ | The board, the track, a tick, a run, its tape, its leads, its trace and a link's moment, with their proofs |
| building/ | What each tool and gesture does to a board |
| benches/ | The showpieces and challenges, as sketches in text |
| picture/ | The drawing of a `Scene` on the canvas |
| stage, playback, replay | A design with its run, a run as it's watched, and the shots of a crash's film |
| player, film, search, chimes | The run's controls, how far the film has got, the search for a link's moment, and the sounds |
| workbench, hand, commands | The bench that's open, the tool and every press on the board, and the shortcuts |
| work, savings | A design with its steps, and the record of every bench |
| shelf, salvage, backlog | The browser's storage, reading damaged text, and merging unsaved work |
| views/ | The markup, and the part of the board that's in view |
| page_tests/ | Every test that opens the page, by subject, and their helpers |

A test that needs no page is beside its module, as rules/run.tests is beside rules/run.stet.

The page uses Stet's look, icons, menus, dialog, toasts, tooltips, shortcuts, extra/zoomable and
extra/gestures. It leaves out widgets/tabs, since a dozen benches need menus and each has its own
address, extra/data_table, since it has no table, widgets/range_slider, which is for two thumbs, and
extra/undo, whose history can't be saved.

## Comparisons in JavaScript

In Stet 56, JavaScript gets some comparisons such as `piece == some(:crossing)` wrong, though native
code gets them right. So write `piece is some(:crossing)`. Two scripts in site/test/ guard that:

- comparisons.py refuses the ways of writing one that are known to go wrong. It reads the source as
  text, so it could miss a new way.
- javascript.sh runs the tests of the rules, the tools and the challenges as JavaScript. One of them
  changes each part of a state in turn, and checks that `==` notices, since a seal rests on that.
