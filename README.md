# The Endless Marble Run

Build a marble run that looks doomed, and time it so that it never crashes. A screw lifts up to
three dozen marbles at a steady beat, and they come down through your ramps, spirals and level
crossings. Near misses score points. A crash is replayed slowly, and a run whose whole state repeats
earns its seal.

It's a web page, written in Stet and drawn on a 2D canvas. Stet's pages are experimental, and this
one has only been tried in Chromium.

    stet run --watch    # serves it at http://127.0.0.1:8080
    stet test           # needs Node 22.15 or later, and Chromium
    stet prove
    stet release        # writes the site to site/dist

## Using it

The page opens on one of three showpieces. There are also eight challenges, and a workshop.

- **Build** by dragging with the Ramp tool. Drag out of a track to split it with a rocker, over one
  to make a crossing, and into one to join it.
- **Time it** by tapping zigzags, spirals and bowls onto the track.
- **Run it,** or skip to the verdict. The diamond on each crossing shows the fewest ticks that have
  come between marbles on its two paths. A gold 1 is a near miss.
- **Share** copies a link that holds the whole machine. Your designs and best scores stay in your
  browser.

"How it works" lists the keys, which are enough to build and run a machine.

## The rules

These come from SPEC.md.

1. The number of marbles never changes.
2. Each turn of the screw accepts one marble at most.
3. Two marbles in a crossing on the same tick always crash.
4. A run is called endless only after its complete state repeats exactly.

These were decided here.

- Marbles roll left, right or down. A machine runs only if every way leads from the screw to the
  tray. Pieces that no marble can reach are ignored.
- A zigzag takes 2 ticks, a spiral 3, a bowl 5, and any other piece 1. Every piece has room for one
  marble, so rule 3 holds for them all.
- A rocker sends marbles its two ways in turn, and starts each run on its first.
- A machine has 12 to 36 marbles, and its screw turns every 2 to 6 ticks.
- The screw has 10 pockets, so a marble rolls out into A1 just 10 turns after it's accepted.
- A marble takes 14 ticks to roll down the tray, and the screw can accept it from the tick after.
  Marbles wait there in the order that they came, which doesn't count as touching. If the tray is
  empty as a turn ends, or its front marble is still rolling, that pocket goes up empty. That's what
  undoes Borrowed Time. A run starts with every marble in line, and none rolling.
- The complete state is where each marble is, how each rocker is tipped, and how far the screw has
  turned. Marbles have their own colors, so two that have traded places aren't a repeat. That can
  make a loop very long, and a run has no time limit.
- The seal may come a little after the very first repeat, since only some earlier states are kept.
- A near miss is a marble entering a crossing one tick after another went across its path. It's
  worth 10 points, unless there's a crash on that tick. A sealed machine's *thrill* is its points
  per 100 ticks of its loop, rounded down.
- Any change to a machine ends its run.

## What's proved

These hold for every closed track, beat and number of marbles. The claims are in site/src/rules/, in
machine.stet, laws.stet, scoring.stet and run.stet.

- A run always has all of its marbles, and each is in the tray, in the screw or on a piece. None
  runs off a loose end.
- The screw accepts a marble only as a turn ends, once a beat, and never two. It does accept one if
  one is waiting at the front of the tray.
- Two marbles on one piece, such as a crossing, are always a crash, and nothing else is. A run stops
  at its first crash. Until then, no two marbles share a piece, a pocket of the screw or a place in
  the tray.
- A seal is given only once the run has reached the same complete state twice, with no crash.
- **A sealed machine never crashes, at any later tick,** and it keeps its seal.
- A run counts every near miss once, and a seal counts just those in its loop. The definition of a
  near miss, and the sums for points and thrill, are only tested.

## What's only tested

- That marbles take the right ways and the right times, that a repeat is noticed, and that a seal
  gives the shortest loop. Runs are compared with a plain model on generated machines, and so are
  the page's verdicts on 16 more.
- That a closed track is never refused, and that each fault is explained.
- The tools, the crossings' gaps, links, saving, and that each challenge can be met.
- The page's controls and figures, and the picture. That includes that marbles aren't drawn
  overlapping, except as they crash.

No test listens to the sounds, or watches the seal's animation.

## The code

| In site/src/ | |
|-|-|
| rules/ | The board, the track, a tick and a run, with their proofs |
| building/ | What each tool and gesture does to a board |
| benches/ | The showpieces and challenges, as sketches in text |
| picture/ | Turns a `Scene` into a drawing on the canvas |
| workbench, hand, player, shelf | The page's state: the design, the tool in use, the run, and what's saved |
| playback, replay, chimes, commands | A run between ticks, the film of a crash, the sounds and the keys |
| views/ | The markup |

It uses Stet's look, icons, menus, dialog, toasts, tooltips, shortcuts, extra/undo and
extra/zoomable. It leaves out widgets/tabs, since a dozen benches need menus and each has its own
address, and extra/data_table, since it has no table.

In Stet 56, JavaScript gets some comparisons such as `piece == some(:crossing)` wrong, though native
code gets them right. So the page's code writes them with `is`. `stet test --js` runs the rules'
tests as JavaScript, which is worth doing after a change to them.
