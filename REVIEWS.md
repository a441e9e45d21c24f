# Reviews

## 2027-01-08, of commit 93baa19

I tried the built site in Chromium, with real mouse, key and touch events and a software GPU:

- 3,000 random steps of opening, dragging, steering, removing, looking back and starting again. The
  ledger always added up, the gauge agreed with the seal, a spot's rows had one mark and added up,
  no stop changed, and no removed vent came back.
- Nearly two hours of Io's age, with 60 vents, each then removed. A stop took at most 80 ms, without
  drawing.
- Notices in 19 sizes of window, with each dialog and at a stop, and while scrolling the smallest.
- Double clicks, keys in the middle of a drag, and staying twice when the browser asks.
- A ring's shape, with steps from 0.007 to 0.4 seconds and from 1 to 200 vents. It barely changes.

I found no panic, lost painting or wrong figure. I tried no real GPU, phone or other browser.

### Bugs, worst first

1. **Where the whole page scrolls, a notice covers sliders and buttons, and takes their presses.**
   - Input: in a window of 512 by 320, which is 1280 by 800 at 250% zoom, pause, select Pele and press
     "Remove". Scroll to the bottom, where Pause is, and point at the right end of "Red sulfur".
   - Right: "Notices cover no button, slider or box, on a laptop or a phone." README.md also says
     that in such a window they scroll away with the picture.
   - Seen: "Pele removed." stays in the window's corner, over 59 pixels of that slider, where its
     thumb is. With the pointer resting there, it was still up 20 seconds later, and a press did
     nothing. Scrolled less far, it covers a preset. At 320 by 200 and 540 by 320 it can cover the
     chooser and "Remove", and with a touch screen at 540 by 320, the end of "Look back".

2. **After "Remove", P doesn't pause. It selects another vent, and the kept recipe is lost.**
   - Input: on a new visit, press "Frost cap", press bare ground, press "Remove", and type P.
   - Right: Io pauses, as About says of P. The chooser stays at "The next vent" and Speed at 680 m/s,
     since the sliders keep the removed vent's recipe. That's what happens after Delete in the picture.
   - Seen: Io runs on, the chooser goes to "Pele · Erupting", and Speed reads 1100 m/s. The next press
     opens a Red giant and not a Frost cap, and moving Speed instead steers Pele. F, R and `?` do
     nothing while the chooser has the focus, which is where "Remove" leaves it.

3. **On a laptop at 400% zoom, a notice covers "Back to now".**
   - Input: in a window of 320 by 200, which is 1280 by 800 at 400%, select Pele and press "Remove".
     Within five seconds, slide "Look back" to a stop, scroll up to the picture, and point at the middle
     of "Back to now".
   - Right: "Notices cover no button, slider or box, on a laptop or a phone." The page is meant to
     work at this zoom, and has a test for it.
   - Seen: "Pele removed." covers the top half of the button. With the pointer resting there, it was
     still up 8 seconds later, and a press stayed at the stop. At 427 by 220 it covers the top third.

4. **A drag that was reading the ground can tilt a vent that it never touched.**
   - Input: at 1280 by 800, pause, select Pele, and choose "Read the ground". Press at (700, 700), far
     from Pele, and drag 80 pixels east. Type O just before letting go, and move one more pixel.
   - Right: Pele stays upright. The drag didn't begin on it, or under "Open vents".
   - Seen: Pele's tilt jumps from 0° to 27°.

5. **In a wide window, a vent that's opened at the map's top edge has no glow in either view.**
   - Input: at 1366 by 560, pause and start again. In the picture, press Up 20 times, and then Enter.
   - Right: it glows on the map and on the horizon, as it does after the same steps at 1280 by 800.
   - Seen: the chooser says "Amirani · Erupting", but the map has just its name and half its handle,
     and the edge-on view has nothing.

### For the owner to decide

- **A double click on a button over the picture opens a stray vent.** I saw it with "Back to now",
  a notice's ×, and "Clear it" and "Cancel" under "Start again". So the ground that was just cleared
  has a vent on it, and someone who only looked back is asked before leaving. Should the second click
  be ignored?
- **Removing one of Io's vents can bring another at once.** README.md names this gap. On a new visit,
  remove Pele, and Loki opens within a third of a second, so the chooser still lists three vents.
  Should Io wait after a removal?
- **At 568 by 270, a small phone on its side, the picture's edge cuts 19 pixels off "Back to now".**
  The rest of the button is in sight. Does that size matter?

## 2027-01-08, second review, of commit bacbc66

The code hasn't changed since the review above, so its five bugs stand. I tried the built site in
Chromium, where that review didn't look:

- Swipes, a pinch and turning the screen on an emulated phone. Tall windows, larger fonts, and high
  contrast.
- Crashing the GPU's process, leaving and coming Back, and freezing the tab. The vents and the clock
  survived each. After a second crash in a row, the page said that it needs WebGPU, and ran on unseen.
- Four minutes of drawing a bare moon, in which the browser's memory stayed level.
- 800 vents at once, at 11 ms a frame without drawing, and 25 close together for 13 minutes.
- Rings at 400, 880 and 1200 m/s, running a vent's supply down, and burying a neighbor as About suggests.
- The chooser while its list is open and across stops, tooltips, keys in a dialog, and a drag that ends
  outside the picture.

I found no panic, lost painting or wrong figure. I tried no real GPU, phone, screen reader or other
browser.

### Bugs, worst first

1. **On a phone, scrolling the controls steers the selected vent.**
   - Input: at 390 by 844 with a touch screen, on a new visit, tap Pele. Its ledger is below the
     screen, so swipe straight up by 120 pixels from (210, 735), which is on the track of "Speed". Reload.
   - Right: the controls scroll, Pele stays at 1100 m/s, and the browser doesn't ask, since this viewer
     only selected a vent and scrolled. That's what happens if the swipe begins at (50, 735).
   - Seen: the controls scroll, but Pele also drops to 803 m/s, and the reload asks. What it throws from
     then on stays on the ground. A swipe that begins on "Look back" jumps to a stop in the same way.
     Any plain slider in Chromium does this, but here the seven tracks take half the panel's width, and
     have to be scrolled past to reach the ledger and "What fell here".

2. **With a larger font set in the browser, the ledger can't be read, and then the sliders can't be used.**
   - Input: set Chromium's font size to "Large" (20), and then to "Very large" (24), with the zoom at
     100%. At 1280 by 800, pause, select Pele, and drag "Speed" from one end to the other.
   - Right: the ledger shows whole figures, since it's where the viewer sees that a supply adds up, and
     "Speed" runs from 400 to 1200 m/s.
   - Seen: at 20, every six-digit figure is cut short, and columns run together. Red sulfur reads
     "140,9… 8,804 50,293200,0…". "Gold halo" and "Cinders" are cut off, and the panel scrolls sideways.
     At 24, each recipe slider is also no wider than its thumb. Pressing "Speed" sets Pele to 400 m/s,
     and no drag moves it from there, even at 1920 by 1080.

### For the owner to decide

- **A vent can be out of sight, with no way to move the map.** At 1024 by 1366, a large tablet held
  upright, a visit opens with Prometheus 43 pixels past the picture's edge. On a phone, a vent that's
  opened at (40, 280) at 844 by 390 leaves both views when the phone is turned upright. Both are still
  in the chooser. Should the picture always show the same ground?
- **A pinch on the picture opens two vents, and tilts one.** Two fingers are meant to open two vents,
  but someone who only tries to zoom gets them too. Should a pinch be ignored?
- **Turning fast forward off also ends a pause.** Press "Fast forward", "Pause" and "Fast forward", and
  Io runs. README.md doesn't say so. Should it stay paused?
- **Holding P down pauses and resumes at each repeat of the key,** so a long press may leave Io running.
  Should repeats be ignored?
- **In forced high contrast, the gauge has no bar.** Its two figures still show. Does that matter?
