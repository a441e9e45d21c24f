# Reviews

## 2027-01-08, of commit 93baa19

I tried the built site in Chromium, with real mouse, key and touch events and a software GPU:

- 3,000 random steps of opening, dragging, steering, removing, looking back and starting again. The
  ledger always added up, the gauge agreed with the seal, a spot's rows had one mark and added up,
  no stop changed, and no removed vent came back.
- Nearly two hours of Io's age, with 60 vents, each then removed. A stop took at most 80 ms, without
  drawing.
- Notices in 19 sizes of window, with each dialog and at a stop, and while scrolling the smallest.
- Double clicks, keys in the middle of a drag, and staying twice when the browser asks.
- A ring's shape, with steps from 0.007 to 0.4 seconds and from 1 to 200 vents. It barely changes.

I found no panic, lost painting or wrong figure. I tried no real GPU, phone or other browser.

### Bugs, worst first

1. **Where the whole page scrolls, a notice covers sliders and buttons, and takes their presses.**
   - Input: in a window of 512 by 320, which is 1280 by 800 at 250% zoom, pause, select Pele and press
     "Remove". Scroll to the bottom, where Pause is, and point at the right end of "Red sulfur".
   - Right: "Notices cover no button, slider or box, on a laptop or a phone." README.md also says
     that in such a window they scroll away with the picture.
   - Seen: "Pele removed." stays in the window's corner, over 59 pixels of that slider, where its
     thumb is. With the pointer resting there, it was still up 20 seconds later, and a press did
     nothing. Scrolled less far, it covers a preset. At 320 by 200 and 540 by 320 it can cover the
     chooser and "Remove", and with a touch screen at 540 by 320, the end of "Look back".

2. **After "Remove", P doesn't pause. It selects another vent, and the kept recipe is lost.**
   - Input: on a new visit, press "Frost cap", press bare ground, press "Remove", and type P.
   - Right: Io pauses, as About says of P. The chooser stays at "The next vent" and Speed at 680 m/s,
     since the sliders keep the removed vent's recipe. That's what happens after Delete in the picture.
   - Seen: Io runs on, the chooser goes to "Pele · Erupting", and Speed reads 1100 m/s. The next press
     opens a Red giant and not a Frost cap, and moving Speed instead steers Pele. F, R and `?` do
     nothing while the chooser has the focus, which is where "Remove" leaves it.

3. **On a laptop at 400% zoom, a notice covers "Back to now".**
   - Input: in a window of 320 by 200, which is 1280 by 800 at 400%, select Pele and press "Remove".
     Within five seconds, slide "Look back" to a stop, scroll up to the picture, and point at the middle
     of "Back to now".
   - Right: "Notices cover no button, slider or box, on a laptop or a phone." The page is meant to
     work at this zoom, and has a test for it.
   - Seen: "Pele removed." covers the top half of the button. With the pointer resting there, it was
     still up 8 seconds later, and a press stayed at the stop. At 427 by 220 it covers the top third.

4. **A drag that was reading the ground can tilt a vent that it never touched.**
   - Input: at 1280 by 800, pause, select Pele, and choose "Read the ground". Press at (700, 700), far
     from Pele, and drag 80 pixels east. Type O just before letting go, and move one more pixel.
   - Right: Pele stays upright. The drag didn't begin on it, or under "Open vents".
   - Seen: Pele's tilt jumps from 0° to 27°.

5. **In a wide window, a vent that's opened at the map's top edge has no glow in either view.**
   - Input: at 1366 by 560, pause and start again. In the picture, press Up 20 times, and then Enter.
   - Right: it glows on the map and on the horizon, as it does after the same steps at 1280 by 800.
   - Seen: the chooser says "Amirani · Erupting", but the map has just its name and half its handle,
     and the edge-on view has nothing.

### For the owner to decide

- **A double click on a button over the picture opens a stray vent.** I saw it with "Back to now",
  a notice's ×, and "Clear it" and "Cancel" under "Start again". So the ground that was just cleared
  has a vent on it, and someone who only looked back is asked before leaving. Should the second click
  be ignored?
- **Removing one of Io's vents can bring another at once.** README.md names this gap. On a new visit,
  remove Pele, and Loki opens within a third of a second, so the chooser still lists three vents.
  Should Io wait after a removal?
- **At 568 by 270, a small phone on its side, the picture's edge cuts 19 pixels off "Back to now".**
  The rest of the button is in sight. Does that size matter?
