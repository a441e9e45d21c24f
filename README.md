# Umbrellas of Io

This is a small world for people who like space. You open volcanic vents on Io, Jupiter's airless
moon, and their plumes paint overlapping rings of sulfur and frost. The ground keeps every grain, so
you can ask what fell on any spot, and look back to any second of the painting.

## A first painting

Run `stet run` in this folder, and open http://127.0.0.1:8080 in a browser that has WebGPU. The
picture shows Io edge on, and below that as a map, at one scale. Three vents are already there.

1. Press "Start again", the round arrow at the foot of the panel, and then "Clear it".
2. Press "Gold halo", and then the middle of the map. A vent called Amirani opens there.
3. Wait about twenty seconds while its plume paints a yellow ring, and then press Pause.
4. Press "Read the ground", and then a spot on the ring. "What fell here" lists "1. Amirani", which
   is "at the surface".
5. Press the time in that row, such as "after 0:07". You're now looking back, and the panel says "No
   eruption has reached this spot yet."
6. Slide "Look back" to the right to see the ring fill in, and press "Back to now".

If the ground goes dark, wait a little. Every three minutes the sun goes behind Jupiter, and the
plumes glow. Type `?` for a list of the keys.

## What is proved, and what is only tested

SPEC.md's rules about grains, the ground and seals are proved, however many vents there are and
however deep a pile is:

- For each vent and material, the supply equals the grains below, plus those flying, plus those on
  the ground. None of these is ever negative, and every grain came from a vent that exists.
- The ground keeps every fall, in order, until you start again.
- A spot's color is up to date. It depends only on the top eight grains, and is scaled by the pile's
  depth. The colors themselves, their mixing and the scale are only tested.
- A spot's history has just the eruptions that left a grain there, once each, in the order in which
  they first reached it. Its counts are those of the whole pile.
- A vent is sealed if the grains on it outweigh its pressure, and only then.

The other proved rules are marked **Proved** under their subjects below, and the rest aren't proved.
Even for a proved rule, it's only tested that a control does what you meant, and that the page shows
the answer. These are only tested too:

- Vents really erupt, each with its share of the flow and in the proportions of its mixture, and
  their grains all come down. A world in which time stood still would satisfy the proofs.
- Flight, the canopy, the rings and all that's drawn are right. The tests draw on a software GPU.
- The small helpers that the claims share with the code are right, such as `Tally.get`,
  `Ground.pile`, `Cell.at` and `Cell.center`.

It isn't proved that the page never stops. The limits on speed, tilt and bearing are checked at run
time, as are some indexes and sums, and a check that failed in a frame would stop the world.

Three things were only tried by hand, in Chromium: staying when the browser asks, stopping a glide,
and typing in the chooser's open list. Touch is emulated, and no real phone or GPU has been tried.

## The rules

### Vents

- Every visit begins with the same three vents. Under "Open vents", a press opens another, and a
  drag tilts it. A press on a vent, in either view, selects it, and so does the chooser.
- A vent's recipe is its speed, tilt, bearing and mixture. A preset sets the next vent's recipe, and
  the sliders also steer the selected vent while it erupts.
- **Proved:** Opening adds one full vent, with the spot and recipe that it's given. Steering changes
  just that vent's recipe. No vent throws what isn't in its mixture.
- A share of the mixture that would round to "0%" reads "<1%", unless it's nothing. The others are
  rounded, so they may add up to 99 or 101.
- A vent that has none of what's in its mixture is only quiet, and a new mixture wakes it.
- A vent's pressure is 1 for every 200 grains below it. A grain of frost weighs 1, sulfur 2 and
  grit 12. Any vent's grains count, so a vent that's opened under too much weight is sealed at once,
  as it may be where a sealed one was removed.
- **Proved:** A seal is for good, and a sealed vent throws nothing and can't be steered.

### Plumes and the ground

- Fine specks rise, crowd into a canopy and rain down in a ring, while grit lands close by and
  slowly buries the vent. Specks meet only those of their own plume.
- Frost outflies red sulfur, and red outflies yellow. That's this world's invention, so that a
  mixture sorts itself into rings.
- All the vents share a flow of about 8,000 grains a second, so many at once are each thinner.
- **Proved:** There are as many specks to draw as flying grains. No grain flies on below the ground,
  or lands in mid-air. Each goes on top of the pile at its landing place, and one frame's are laid
  in the order in which they came down. The places and times are only tested, and so is whether
  every frame lays its grains this way.
- A spot is a square 6 km wide. The ground is flat and has no edge, so what falls out of sight is
  kept too. The horizon's curve, the sky and the bedrock are scenery.
- Rock can show through a pile of fewer than eight grains, and a pile's depth changes how it's lit.
- The picture blurs each spot with its neighbors, and deeper piles count for more. Without that, the
  spots would show as squares.

### The figures

- "What fell here" is the history of the spot that's marked ◇, which is under the mouse, or else
  where you last pressed. A list that has rows says that they're in order of first arrival.
- Eruptions that go on together mix their grains. The stripes beside each name show where its grains
  lie in the pile.
- **Proved:** Unless a spot is bare, exactly one row is "at the surface". It's that of the eruption
  which had left the top grain when the counts were read.
- Nothing else shifts when that mark moves.
- **Proved:** A row's time, as in "after 2:05", is the latest stop at which the spot had none of
  that eruption's grains.
- The ledger shows where the selected vent's grains are, and the gauge how near it is to sealing.
- **Proved:** Each of their figures is that vent's own when it's read, and the page is given every
  vent's true place, recipe and state.
- The figures are read about ten times a second, and at once if the stop, the selected vent or its
  state changes. No history shows before the first is read.
- **Proved:** After each frame, the history is empty only if its spot is bare at the moment that's
  shown.

### Removing a vent

- "Remove" removes the selected vent at once, without asking, whether it's yours or Io's, in any
  state, and even while paused. Under "Open vents", Delete or Backspace in the picture does the
  same. With no vent selected, the button is disabled and those keys do nothing.
- The vent goes from both views, any drag on it ends, and a press where it stood opens a new one. A
  notice says "Pele removed." After the button, the focus goes to the chooser.
- **Proved:** The vents that you can choose, now or at a stop, are just those that hadn't been
  removed. Removing one lets go of the selection, so the chooser says "The next vent", and keeps its
  recipe.
- **Proved:** A removed vent can't be steered, and never throws another grain, even in the frame
  that removes it. It stays removed until you start again, and its number isn't given out before
  then. Opening, steering and the passing of time remove no vent.
- **Proved:** Removing takes away no grain, and leaves every other vent's number, place, recipe and
  grains as they were. So its rings remain, and "What fell here" still names it.
- It's only tested that a name goes with its number, that a removal isn't lost if you do something
  else before the next frame, and that the frame removes or steers no other vent unasked.

### Restless Io

- While "Restless Io" is checked and time is running, Io opens a vent by itself when fewer than two
  are erupting and none has opened for 15 seconds.
- **Proved:** Io never steers a vent, and opens none once the moon has 60, counting every vent, even
  a sealed or a removed one, whoever opened it. With fewer, it's sure to open one when it gets that
  chance, if none is erupting and all are over 15 seconds old.
- Io rests because memory grows with every grain. Getting there takes about an hour and 200 MB. Your
  own vents have no limit.
- Words by the box say that Io rests, just when it's checked and the limit is reached. The box stays
  checked and usable. It's proved that they go by the same count and limit, and only tested that
  they show.

### Looking back

- The clock shows the moon's age, rounded down, and a visit opens at 0:50. It runs four times as
  fast in fast forward, and stops while paused.
- Each whole second is a stop, which is the moon at the end of the step that first reached that
  second. "Look back" runs through every stop, and ends at "Now". Pressing a time in "What fell
  here" goes to that stop, and leaves the marked spot alone.
- **Proved:** A stop has exactly the piles, vents, recipes, states and figures of its moment, and
  keeps them until you start again, even those of a vent that's removed later. Its supplies add up,
  and its seals agree with its gauges. Its picture is of those piles, with no specks. Stop 0:00 is
  bare, with no vents.
- A stop always has the first picture's sky, in daylight and with no mist. The clock and the words
  about resting still tell of the present.
- At a stop, a press or Enter reads the ground or selects a vent. The presets, the recipe's sliders
  and "Remove" are disabled. If the selected vent hadn't opened yet or had been removed, the panel
  says which, and has no figures and blank sliders.
- **Proved:** Looking back changes nothing. Once what you asked for beforehand is done, the moon
  waits just as it was, and no sealing is announced. Only starting again can change the present's
  vents, selection, recipe or work from a stop. It's only tested that the moon goes on afterward.
- "Back to now", Escape in the picture, or the slider's end returns to the selection and the recipe
  that you left. Pause, fast forward and "Restless Io" apply on return.
- After an hour of restless Io, any stop has to show within a quarter of a second, with at most half
  as much memory again as without stops. Measured by hand in Chromium, a stop then took up to 76 ms
  to work out, and memory was 184 MB against 182 MB.
- While nothing erupts or flies, memory doesn't grow. A vent takes a few hundred bytes for each
  second in which its figures change, so 400 that erupt together for ten minutes take 180 MB, twice
  what they would without stops.

### Starting again and leaving

- **Proved:** The moon is cleared only after you've said yes to "Start again". It's only tested that
  one yes clears it just once.
- A yes leaves bare ground at 0:00, forgets every stop, frees the names, returns to now, and turns
  "Restless Io" off. A no changes nothing, and stays at the stop if you were looking back.
- **Proved:** You have work of your own from when you open a vent, remove one or change one's
  recipe, until a yes to starting again, and at no other time. So it begins even while paused, and
  lasts if you change the recipe back, or the vent seals or is removed.
- Nothing is saved between visits. The browser asks before a reload, a close or a move to another
  address, just when you have work, and if you stay you lose nothing. Some phones never ask, so
  "About" says that nothing is saved.

### Fingers, clicks and keys

- A swipe up or down only scrolls, even from a slider, which doesn't change for a moment. A tap or a
  sideways drag sets one. A slanting swipe scrolls if it sets out steeper than 45°, and otherwise
  drags the slider, until the finger lifts. A touch that stops the controls gliding sets nothing.
- The second press of a double click or double tap on a button does nothing in the picture. That's a
  press within three quarters of a second of the click, and within 10 pixels of it, or 30 for a
  finger.
- P, F, O, R and ? work while the closed chooser has the focus, and choose no vent. The arrow keys
  still choose one, and so does any letter while its list is open.

### Windows, fonts and notices

- Names and figures are whole and apart at any font size from 16 to 24, on a laptop or a phone.
  Every slider keeps its track, nothing scrolls sideways, and the ledger's figures grow with the
  setting. The panel widens where there's room, and otherwise its rows take two lines. The names on
  the map don't grow, and the tests don't measure them.
- Notices cover no button, slider or box, in any window from 320 by 200 up, however it's scrolled.
  They're in the picture's top right corner, and scroll with it in a window so small that the whole
  page scrolls. Only the newest shows at a stop, or over a dialog in a low window.

## Limits

These faults are known, and are left as they are.

- If you type O in the middle of a drag under "Read the ground", the rest of that drag tilts the
  selected vent.
- A pinch on the picture doesn't zoom. It opens a vent under each finger, and tilts one of them.
- A double click on the map outside About closes it, and also opens a vent.
- Turning fast forward off while Io is paused also ends the pause.
- Holding P down pauses and resumes at each repeat of the key, so a long press may leave Io running.
- Removing an erupting vent can leave fewer than two, so a restless Io may open another at once.
- The map doesn't move, so a vent can be out of sight on an upright tablet, or after you turn a
  phone. It's still in the chooser.
- In a wide window, such as 1366 by 560, a vent that's opened at the map's top edge has no glow in
  either view.
- At 568 by 270, a small phone on its side, the picture's edge cuts 19 pixels off "Back to now".
- At 320 by 200, "From above" overlaps the clock.
- In forced high contrast, the gauge has its figures but no bar.
- After the GPU crashes twice in a row, the page may say that it needs WebGPU, while Io runs on
  unseen.

## The code

These paths are under site/src. Each claim is beside the code that it's about.

- `rules/` is the simulation. `world.stet` wraps it and runs as Wasm, and `unrest.stet` opens Io's
  own vents. No stop is a copy of the moon: each grain on the ground is dated, and `diary.stet`
  notes a vent whenever it has changed. A removed vent stays in the moon's list with a mark, so that
  no number changes and its grains still add up.
- `choices.stet` has what the viewer has asked for, and `controls.stet` holds that for the page. A
  name with `present` is of the moon as it is now, and one with `shown` is of the moment on the
  page, which may be a stop.
- `readings.stet` has the panel's figures, and says when they're read. `frames.stet` has the loop
  that steps the world, reads it and draws it.
- `pointing.stet`, `double_click.stet` and `keys.stet` say what a press or a key means. Every slider
  is a `views/track.stet`, which asks `finger.stet` what a touch means.
- `scene/` draws the picture, and `views/` is the page around it, which `app.stet` puts together. A
  view's style sheet is beside it, and site/style.css has the colors and the page's layout.

Tests are beside their subject, or named for it, as `removing.tests` is. `app.tests` looks at the
picture, `first_painting.tests` follows the steps above, and `helpers/` has what the page tests
share. The scripts in the project's test/ drive Chromium themselves, for larger fonts and the middle
button. To check everything, run `stet prove --thorough` and `stet test --thorough --scripts`.

The page uses Stet's look, icons, data table, tabs, dialog, toasts, tooltips and shortcuts. It
leaves out extra/panes, since the two views are one canvas at one scale, and zoomable and gestures,
since a drag aims a vent and the map doesn't move. "Look back" is the browser's own slider, since
range_slider is for two thumbs.
