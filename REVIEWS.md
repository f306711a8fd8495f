# Reviews

## 2027-01-09, at 221fed0

Five bugs were seen in the built page, in Chromium. Phones were emulated, with touch. None of the
five changes a verdict or a score.

### Bugs, worst first

**1. Once another tab has saved, work that was built while the storage was full is never saved.**

- Input: open the workshop in one tab, and the Plait in another. In the workshop, put a bowl at B1.
  Fill the site's storage (I used another key), and put bowls at C1, D1 and F1. Make room again. In
  the Plait's tab, skip to the verdict, or make a change. In the workshop, put a bowl at G1, and
  reload.
- Right: five bowls. README.md says that such work is "saved with the next change once there's
  room", and it is if there's no second tab.
- Seen: only B1 is a bowl. Neither G1 nor an Undo and a Redo after it saved anything, though there
  was room. "Your changes couldn't be saved on this device" stays up, so there is a warning.

**2. On an upright phone, a bench's first seal moves the board under a pressed finger.**

- Input: at 390 by 844, with nothing saved, watch the Loom and pick the Eraser. On about tick 590,
  press B4, and take two seconds to drag level to E4. The seal comes on tick 600.
- Right: B4 to E4 are erased, as they are earlier in the run. The owner's ticket on Undo says that
  "the picture still never moves under a pressed mouse or finger".
- Seen: "Best thrill: 833" appears, and the board drops 30 pixels, which is a row and a half. The
  drag erases B4, C4, D4, **D3 and E3**, and leaves E4. D3 was a rocker. Undo is the way back.

**3. In a narrow window, the first change to a showpiece or a shared machine moves the board by a
row, so a second tap builds somewhere else.**

- Input: at 390 by 844, open the Loom, pick the Zigzag, and tap C4. Tap the same spot again.
- Right: C4 is a ramp again. The tool says "Tap again for the ramp", and that's what happens in the
  workshop, or in a wide window.
- Seen: the board jumps up 20 pixels after the first tap. The zigzag stays at C4, and a second one
  replaces the bowl at C5. A link to the Plait jumps down instead: two taps on D5 build on D5 and D4.
  At 375 by 667 they build on D5 and D3, and with a mouse at 900 by 900, on D5 and D4.

**4. Touching the disabled slider throws away a link's moment, without a word.**

- Input: share the Plait with no run, add `/200000/200000/endless-333/paused` to the link, and open
  it. While it says "Skipping ahead…", click the grayed slider. Or, at 390 by 844, scroll down to the
  progress bar with a swipe that starts on the slider.
- Right: the moment opens, as it does after a swipe that starts elsewhere. The slider is disabled,
  and nobody has stopped, run, stepped, looked back or changed anything.
- Seen: "Ready to run" on tick 0, with no moment, no head start and no message.

**5. During a crash's replay, pointing at a piece describes another cell.**

- Input: on One Tick Apart, skip to the verdict. Three seconds later, when the replay has closed in,
  point the mouse at the crossing in the middle of the picture.
- Right: "G5: Crossing", with its leads and the ticks when the two marbles entered it, or else
  nothing until the replay ends. README.md says that pointing at a piece on a way gives those ticks.
- Seen: "H6: empty". On Borrowed Time, the crossing at E5 reads "H6: Ramp, 1 tick, down".

### For the owner to decide

- **Two tabs that save at the same moment can lose a change even on different benches.** README.md
  gave that limit under tabs on one bench. With the two changes timed by a script, one was lost in 8
  tries out of 8. A person would need a seal to come in one tab just as they build in another.
- **One damaged character in a saved thrill costs every bench its design,** and so does a save that's
  cut short before the steps. The page says nothing. The old text is kept under `marble-run.unread`,
  but the page offers no way back to it. Damage among the steps cost no design, as promised.
- **A skip waits while its tab is hidden.** Three Streams was only on tick 4,800 after a minute, in
  the simulated browser. So a skip that takes minutes or hours has to be kept in sight.
- **A late moment is slow, however short its loop.** The Loom repeats every 480 ticks, but its link
  for tick 1,000,000, which is a night at Fast, took 28 seconds.
- **Another tab's change wipes the leads.** I5 on the Plait goes to "not timed yet", where a change
  in the same tab keeps them as "from before the change".
- **If the browser won't copy, there's no way to get Share's link.** The page says that it failed,
  but doesn't show the link.

### What was tried, and held

- 120 generated machines, 70 that crash and 50 that seal, against a model written apart in Python.
  The verdicts, loops, thrills, traces, leads and the figures on three ticks of each all agreed.
  Each was shared, and a second browser showed the same words and the same canvas.
- 2,278 random steps of keys, drags, the slider, Undo, Redo, links and reloads. The marbles always
  added up, the slider kept to the tick, and 118 paused moments opened as they were shared.
- Links that were cut short, percent-encoded, not ASCII, or had signed or enormous numbers.
- Escape on the help, a menu and a tooltip, and building with 290 benches of 100 steps saved.

Sound, real phones and other browsers weren't tried.

## 2027-01-09, a second review, at 0971823

This one looked where the first didn't: drawing track, touch screens, scrolled pages, sound, and what
the browser itself does to the page. Six more bugs were seen in the built page, in Chromium. Phones
were emulated, with touch. None of the six gives a wrong verdict or score, and Undo takes back the
wrong changes. The first review's five weren't tried again, since the code hasn't changed.

### Bugs, worst first

**1. On a sideways phone, the verdict is off the first screen, and the buttons run off its side.**

- Input: **with a touch screen,** at 667 by 375 or 800 by 400, open the Loom or the workshop. Then, at
  667 by 375, open One Tick Apart, skip to the verdict, and go one tick back.
- Right: the owner's ticket on Undo says that at these two sizes every bench's first screen shows the
  verdict's heading. Case 8 of the ticket on traces says that the page doesn't scroll sideways.
  README.md lists the first screen as tested.
- Seen: the heading is 391 to 411 pixels down, on 7 of the 12 benches: all that aren't bolted. At 667
  by 375 none of the verdict shows, and at 800 by 400 the heading is cut in half. On One Tick Apart,
  the page is 29 pixels too wide at the wreck, with most of Stop off the screen, and 14 too wide
  while looking back. With a mouse at the same sizes, the buttons are smaller and everything fits.

**2. A stray ramp that no marble can reach makes a drag cut the track, where it should split or
cross it.**

- Input: in the workshop, drag from F3 to G3, which leaves two faded ramps beside the track. Then
  drag from H3 left to D3, down to D10, and right to H10. Or drag from J3 to I3, and then from C1
  down to C3, and right over the track to K3.
- Right: a rocker at H3 in the first case and a crossing in the second, as the same moves make without
  the stray ramps. README.md says "Drag out of a track to split it with a rocker, over one to make a
  crossing", and that pieces that no marble can reach are ignored. Each drag replaces the strays.
- Seen: H3 becomes a plain ramp that points the drag's way, and H4 to H9 are cut off. In the first
  case the page says "Ready to run", with no rocker and every marble on the new branch.

**3. After the browser's graphics are reset, the board is gone and the marbles smear.**

- Input: with the canvas drawn by the GPU (I used SwiftShader), watch the Loom, and restart Chromium's
  GPU process with DevTools' `Browser.crashGpuProcess`. The browser then restores the canvas, as it
  would after a driver's reset.
- Right: the same picture as before, with 36 marbles on their track.
- Seen: no pegboard, rails or pieces. Each frame is drawn over the last, so there are hundreds of
  marbles in solid streaks. In the workshop, with no run, the canvas is wholly blank, and Run and
  Stop don't bring the board back. Changing a piece does.

**4. A crash moves the board under a pressed mouse, in a laptop's window.**

- Input: at 1280 by 720, with scroll bars that take up room, open Borrowed Time and pick the Eraser.
  Press L7, 6 pixels inside its right edge. Hold until the crash, and drag straight down to row 9.
- Right: L7, L8 and L9 are erased, as they are before the crash. README.md says that a crash doesn't
  move the picture under a pressed mouse or finger.
- Seen: the page gains a scroll bar, and the board goes 8 pixels left. The drag erases L7, **M7, M8
  and M9**, and leaves L8 and L9. The board moves at 1536 by 730 too, and shrinks by 15 pixels at
  1100 by 740.

**5. On an upright phone that's scrolled to the bottom, just pressing the board can move it.**

- Input: at 412 by 915, put a bowl at H9 in the workshop, skip, and let the replay end. Tap H8 with
  Look, for its two lines of readout. Pick the Eraser, scroll to the bottom, and drag level from I10
  to L10.
- Right: I10 to L10 are erased, as they are if the page isn't scrolled. The owner's ticket on Undo
  says that the picture never moves under a pressed finger.
- Seen: the readout goes to one line, the board drops 18 pixels as the finger lands, and only I10 is
  erased. It's the same at 430 by 932.

**6. On a phone, "Next challenge" opens the challenge with its board out of sight.**

- Input: at 375 by 667, put a zigzag at H1 on One Tick Apart, skip, scroll down, and tap "Next
  challenge". Or tap "Try a challenge" on the Loom.
- Right: the new challenge's name, its instructions and its board are on the screen.
- Seen: the page stays at its bottom, with all three above the screen, and the link just vanishes. At
  390 by 844, Close the Loop's instructions and the red mark that they speak of are out of sight. At
  667 by 375, only the bottom quarter of the board shows.

### For the owner to decide

- **A pinch builds, unless the tool is Look.** With the Eraser, a pinch that starts on H4 erases it,
  and with the Ramp it makes a rocker and a branch. Neither zooms. The workshop opens with the Ramp.
- **On a zoomed board, a drag past the frame builds out of sight.** Zoomed in once, an eraser drag
  from H7 down over the tools erased H10, which was hidden. Only the keys are kept from doing that.
- **A crossing has to be drawn in one drag.** In the workshop, C1 to C3 to J3 makes a crossing at H3.
  Letting go at G3, and going on from there, makes a rocker that's also a join.
- **A phone that's 960 pixels or more across gets the desktop's layout.** At 1096 by 411 the board is
  469 pixels tall, so it can never be seen whole. README.md gives that limit, but also says that on a
  phone the slider and the whole board can be seen together.
- **Going to the link that's already open doesn't bring its moment back,** once the run has moved on
  in that tab. A reload does.

### What was tried, and held

- Sound, by logging the tones and not by ear: near misses, a seal, a crash, and silence when it's
  off. Coming to a crash again doesn't ring again.
- Back and Forward between benches and from another page, with and without the browser's page cache,
  and with another tab changing the bench meanwhile. No design or setting went back to an older one.
- A browser that blocks storage altogether. Building, Undo and best thrills work for the visit.
- The keys after the focused button is disabled or gone, on the slider, in a menu, behind the help,
  and with Caps Lock. Ctrl+Z works on a Cyrillic layout, though R doesn't.
- A double tap with a tool, letting go outside the board, a resting mouse as the keys pan, forced
  colors, and ten more window sizes. Memory stayed near 7 MB over 5,000 ticks at Fast, with sound.

Real phones and other browsers weren't tried. The verdicts weren't compared with a model again.
