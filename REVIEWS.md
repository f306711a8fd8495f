# Reviews

## 2027-01-09, at 221fed0

Five bugs were seen in the built page, in Chromium. Phones were emulated, with touch. None of the
five changes a verdict or a score.

### Bugs, worst first

**1. Once another tab has saved, work that was built while the storage was full is never saved.**

- Input: open the workshop in one tab, and the Plait in another. In the workshop, put a bowl at B1.
  Fill the site's storage (I used another key), and put bowls at C1, D1 and F1. Make room again. In
  the Plait's tab, skip to the verdict, or make a change. In the workshop, put a bowl at G1, and
  reload.
- Right: five bowls. README.md says that such work is "saved with the next change once there's
  room", and it is if there's no second tab.
- Seen: only B1 is a bowl. Neither G1 nor an Undo and a Redo after it saved anything, though there
  was room. "Your changes couldn't be saved on this device" stays up, so there is a warning.

**2. On an upright phone, a bench's first seal moves the board under a pressed finger.**

- Input: at 390 by 844, with nothing saved, watch the Loom and pick the Eraser. On about tick 590,
  press B4, and take two seconds to drag level to E4. The seal comes on tick 600.
- Right: B4 to E4 are erased, as they are earlier in the run. The owner's ticket on Undo says that
  "the picture still never moves under a pressed mouse or finger".
- Seen: "Best thrill: 833" appears, and the board drops 30 pixels, which is a row and a half. The
  drag erases B4, C4, D4, **D3 and E3**, and leaves E4. D3 was a rocker. Undo is the way back.

**3. In a narrow window, the first change to a showpiece or a shared machine moves the board by a
row, so a second tap builds somewhere else.**

- Input: at 390 by 844, open the Loom, pick the Zigzag, and tap C4. Tap the same spot again.
- Right: C4 is a ramp again. The tool says "Tap again for the ramp", and that's what happens in the
  workshop, or in a wide window.
- Seen: the board jumps up 20 pixels after the first tap. The zigzag stays at C4, and a second one
  replaces the bowl at C5. A link to the Plait jumps down instead: two taps on D5 build on D5 and D4.
  At 375 by 667 they build on D5 and D3, and with a mouse at 900 by 900, on D5 and D4.

**4. Touching the disabled slider throws away a link's moment, without a word.**

- Input: share the Plait with no run, add `/200000/200000/endless-333/paused` to the link, and open
  it. While it says "Skipping ahead…", click the grayed slider. Or, at 390 by 844, scroll down to the
  progress bar with a swipe that starts on the slider.
- Right: the moment opens, as it does after a swipe that starts elsewhere. The slider is disabled,
  and nobody has stopped, run, stepped, looked back or changed anything.
- Seen: "Ready to run" on tick 0, with no moment, no head start and no message.

**5. During a crash's replay, pointing at a piece describes another cell.**

- Input: on One Tick Apart, skip to the verdict. Three seconds later, when the replay has closed in,
  point the mouse at the crossing in the middle of the picture.
- Right: "G5: Crossing", with its leads and the ticks when the two marbles entered it, or else
  nothing until the replay ends. README.md says that pointing at a piece on a way gives those ticks.
- Seen: "H6: empty". On Borrowed Time, the crossing at E5 reads "H6: Ramp, 1 tick, down".

### For the owner to decide

- **Two tabs that save at the same moment can lose a change even on different benches.** README.md
  gave that limit under tabs on one bench. With the two changes timed by a script, one was lost in 8
  tries out of 8. A person would need a seal to come in one tab just as they build in another.
- **One damaged character in a saved thrill costs every bench its design,** and so does a save that's
  cut short before the steps. The page says nothing. The old text is kept under `marble-run.unread`,
  but the page offers no way back to it. Damage among the steps cost no design, as promised.
- **A skip waits while its tab is hidden.** Three Streams was only on tick 4,800 after a minute, in
  the simulated browser. So a skip that takes minutes or hours has to be kept in sight.
- **A late moment is slow, however short its loop.** The Loom repeats every 480 ticks, but its link
  for tick 1,000,000, which is a night at Fast, took 28 seconds.
- **Another tab's change wipes the leads.** I5 on the Plait goes to "not timed yet", where a change
  in the same tab keeps them as "from before the change".
- **If the browser won't copy, there's no way to get Share's link.** The page says that it failed,
  but doesn't show the link.

### What was tried, and held

- 120 generated machines, 70 that crash and 50 that seal, against a model written apart in Python.
  The verdicts, loops, thrills, traces, leads and the figures on three ticks of each all agreed.
  Each was shared, and a second browser showed the same words and the same canvas.
- 2,278 random steps of keys, drags, the slider, Undo, Redo, links and reloads. The marbles always
  added up, the slider kept to the tick, and 118 paused moments opened as they were shared.
- Links that were cut short, percent-encoded, not ASCII, or had signed or enormous numbers.
- Escape on the help, a menu and a tooltip, and building with 290 benches of 100 steps saved.

Sound, real phones and other browsers weren't tried.
