# Umbrellas of Io

Open volcanic vents on Jupiter's airless moon, and let their plumes paint overlapping rings of
sulfur and frost. The picture shows Io edge on and from above, at one scale. Fine specks rise, crowd
into a canopy and rain down in a ring, while grit lands close by and slowly buries the vent. Every
three minutes the sun goes behind Jupiter, and the plumes glow in the dark.

`stet run` serves it. The picture needs a browser with WebGPU.

- **Press** to open a vent, and **drag** to tilt it. Start from a preset, or set its speed, tilt and
  mixture with the sliders, which steer it while it erupts.
- **Press a vent**, in either view, to see where all its grains are, and how near it is to sealing.
- **Remove** a vent that you didn't want, by the button beside the chooser, or by Delete.
- **Hover** over a spot, or touch it under "Read the ground", to see which eruptions covered it.
- **Look back** with the slider, or by the time in a spot's list, to see Io as it was.
- Pause, fast forward, or start again on bare ground. `?` lists the keys.

## The owner's rules

- **The page warns, and doesn't save.** The browser asks before a reload, a close or a move to
  another address, just when you have work of your own on the moon. Work begins the moment that
  you open a vent, remove one, or change the speed, tilt, bearing or mixture of one that exists,
  even while paused. It lasts if you change that back, or the vent seals or is removed. Nothing else
  is work, and only a yes to "Start again" ends it. If you stay, you lose nothing. Some phones never
  ask, so "About" says that nothing is saved.
- **"In order" means by first arrival,** so that rows don't jump about, and a list that has rows says
  so. Exactly one row says "at the surface": that of the eruption that left the pile's top grain,
  when the counts beside it were read. Nothing else shifts when that mark moves.
- **Io rests at 60 vents, and says so** by "Restless Io", just when that's checked and the moon has
  60 vents or more. Every vent counts, even a sealed or a removed one, whoever opened it. The box
  stays checked and usable, and your own vents have no limit.
- **Notices cover no button, slider or box,** in any window from 320 by 200 up, however it's scrolled,
  now or at a stop.
- **Names and figures are whole and apart at any font size from 16 to 24,** on a laptop or a phone.
  Every slider keeps its track, nothing scrolls sideways, and the ledger's figures grow with the
  setting. The panel widens where there's room, and otherwise its rows take two lines.
- **A share above nothing never reads "0%".** One that would round to that reads "<1%". The others are
  rounded, so they may add up to 99 or 101.
- **The blur is wanted.** The picture blurs each spot with its neighbors, and deeper piles count for
  more. Without that, the cells would show as squares.

## Fingers, clicks and keys

- **A swipe up or down only scrolls,** even from a slider, which doesn't change for a moment. A tap or a
  sideways drag sets one. For a slanting swipe, the way that it sets out decides: steeper than 45° it
  scrolls, and otherwise it drags the slider, until the finger lifts. A touch that stops the controls
  gliding sets nothing.
- **The second press of a double click or double tap on a button does nothing in the picture.** That's
  a press within three quarters of a second of the click, and within 10 pixels of it, or 30 for a finger.
- **P, F, O, R and ? work while the closed chooser has the focus,** and choose no vent. The arrow keys
  still choose one, and so does any letter while its list is open.

## Removing a vent

- **"Remove" removes the selected vent at once,** without asking: yours or Io's, erupting, quiet or
  sealed, and also while paused. Under "Open vents", Delete or Backspace in the picture does the
  same. With no vent selected, the button is disabled and those keys do nothing.
- **It never throws another grain,** and goes from both views and from the chooser. A press where it
  stood opens a new vent. Every other vent keeps its name, place and recipe.
- **A notice says "Pele removed."** The chooser goes to "The next vent", and the sliders keep the
  removed vent's recipe. After the button, the focus goes to the chooser.
- **Its name isn't given out again** until "Start again".
- **What it has thrown stays,** since the ground keeps every fall. Its flying grains come down, its
  rings remain, and "What fell here" still names it.
- **It stays in the past,** since that can't be changed. The stops from before it was removed still
  have it, and at a stop nothing can be removed. If it's still selected at a later stop, the panel
  says that it had been removed.

## Looking back

- **The clock** shows the moon's age, rounded down. It runs four times as fast in fast forward, and
  stops while paused. A visit opens at 0:50, and "Start again" sets it to 0:00.
- **Each whole second is a stop:** the moon at the end of the step that first reached that second.
  Stop 0:00 is bare, with no vents. Every stop is kept until "Start again", and none between visits.
- **"Look back" runs through every stop,** and ends at "Now". At a stop, the ground, the vents, the
  ledger, the gauge and "What fell here" are all of that moment. It's daylight, with no specks or mist.
- **The past can't be changed.** A press or Enter reads the ground or selects a vent, and the presets
  and recipe sliders are disabled. A selected vent that hadn't opened yet has no figures.
- **The present waits,** just as if you had paused, and no sealing is announced. "Back to now", Escape
  in the picture, or the slider's end returns, to the selection and the recipe that you left. Pause,
  fast forward and "Restless Io" apply on return. Looking back isn't work, and doesn't end it. A yes
  to "Start again" returns to now, and a no stays at the stop.
- **Each row of "What fell here" says "after 2:05":** the latest stop at which the spot had none of
  that eruption's grains. Pressing it looks back to that stop, and leaves the marked spot alone.
- **It costs little.** After an hour of restless Io, any stop has to show within a quarter of a
  second, with at most half as much memory again as without stops. While nothing erupts or flies,
  memory doesn't grow. Measured by hand, on the world's Wasm in Chromium, a stop then takes up to
  76 ms to work out, and memory is 184 MB, against 182 MB before there were stops.

## The rules

The rules in the table are proved, however many vents there are and however deep a pile is. Two
things are only tested, for all of them:

- **That a control does what you meant.** That's which spot, vent and recipe a press, a key or a
  slider means, and that just that change reaches the moon at the next frame.
- **That the page shows the answer,** in its words, its figures and its picture.

The last column has any other gap. The middle one names the modules that have the claims.

| Rule | Where | Also only tested |
|-|-|-|
| For each vent and material, the supply equals the grains below, plus those flying, plus those that really lie on the ground. None of these is ever negative, and every grain came from a vent that exists. | `moon`, `vent` | |
| The ground keeps every fall, in order, until you start again. Removing a vent takes away no grain. Opening, steering and the passing of time remove no vent. | `ground`, `moon`, `world` | |
| The moon is cleared only after you've said yes to starting again. | `consent`, `choices`, `controls`, `frames`, `app` | That one yes clears it only once. |
| You have work of your own from when you add or remove a vent or change one's recipe, until a yes to starting again, and at no other time. Nothing that the moon does begins or ends it. | `choices` | That the browser then asks. That staying loses nothing was only tried by hand, in Chromium. |
| A vent is sealed if the grains on it outweigh its pressure, and only then. A seal is for good, and a sealed vent throws nothing and can't be steered. | `moon`, `vent`, `world` | |
| Opening adds one full vent, with the spot and recipe that it's given. Steering changes just that vent's recipe, unless it's sealed or removed. No vent throws what isn't in its mixture. | `moon`, `world` | |
| A removed vent never throws another grain, even in the frame that removes it, and stays removed until you start again. | `vent`, `moon`, `world`, `choices` | When a vent may be removed, and that a removal isn't lost if you do something else before the next frame. |
| Removing a vent leaves every other vent's number, place, recipe and grains as they were. Its own number isn't given out again, and it still counts toward the 60. | `moon`, `world`, `choices` | That the frame which removes it removes or steers no other vent unasked, and the name that goes with each number. |
| The vents that you can choose, now or at a stop, are just those that hadn't been removed. Removing one lets go of the selection and keeps the recipe. | `choices` | |
| No grain flies on below the ground. | `moon` | |
| No grain lands in mid-air. Each goes on top of the pile at its landing place, and those that land in one frame are laid in the order in which they came down. | `plume`, `vent`, `ground` | That every frame lays its grains this way, and the landing places and times themselves. |
| Each spot's color is up to date. It depends only on the top eight grains, and is scaled by the pile's depth. | `surface`, `paint`, `world` | The colors, their mixing and the scale. The picture then blurs each spot with its neighbors. |
| A spot's history has each eruption that left a grain there, once, in the order in which they first reached it, and no other. Its counts are those of the whole pile. | `history`, `world`, `controls` | Its stripes. |
| Unless a spot is bare, exactly one eruption in its history is "at the surface": the one that had left the top grain when the counts were read. | `history`, `world`, `controls` | |
| After each frame, the marked spot's history is empty only if that spot is bare, now or at the stop that's shown. | `controls`, `history`, `world` | That no history shows before the first is read. |
| Each figure in the ledger and the gauge is the selected vent's own when it's read. The page is given every vent's true place, recipe and state. | `books`, `report`, `world`, `controls` | How often the figures are read. |
| There are as many specks to draw as there are flying grains. | `speck`, `world` | Their places and materials. |
| Io opens no vent by itself once there are 60, and never steers one. With fewer, a restless Io opens one if none is erupting and all are over 15 seconds old. | `unrest`, `world` | That it gets that chance just while "Restless Io" is checked and it isn't paused. |
| The words about resting go by the same limit of 60, and count every vent that the moon has. | `unrest`, `choices` | That they show just then, with the box checked. |
| A stop has exactly the piles, vents, recipes, states and figures of its moment, and keeps them until you start again. Its picture is of those piles, with no specks. Stop 0:00 is bare, with no vents. | `ground`, `diary`, `paint`, `world` | That a stop is made at each whole second, and is drawn in daylight. |
| At every stop, each supply equals below plus flying plus landed, and a vent is sealed just when its load outweighs its pressure. | `diary`, `books`, `world` | |
| A row's time, as in "after 2:05", is a stop at which the spot had none of that eruption's grains. It has some at every later stop. | `ground`, `history`, `world` | |
| Looking back changes nothing. Once what you asked for beforehand is done, the moon waits just as it was. At a stop, only starting again can change the present's vents, selection, recipe or work, and no sealing is announced. | `choices`, `controls` | That the moon goes on afterward. |

A world in which time stood still would keep all of those. So these matter too, and are only tested:

- That every vent erupts, with its share of the flow, in the proportions of its mixture, and that
  its grains all come down. `site/src/world.tests` has seventy vents, and a pile of over 300 grains.
- Flight: parabolas under Io's gravity, the canopy, the rings and their order, grit landing close
  by, and what a tilt does. `site/src/rules/landing.tests` compares where and when grit lands with a
  model, for frames of any length.
- The small helpers that the claims share with the code, such as `Tally.get`, `Ground.pile`,
  `Cell.at` and `Cell.center`.
- All that's written on the page, and the controls. `site/src/views/panel.tests` reads the figures
  back frame by frame, `pointing.tests` presses in windows of any size, and `between_frames.tests`
  does several things within one frame. `leaving.tests` reloads with and without work,
  `views/core.tests` follows the mark, `views/toolbar.tests` opens 60 vents,
  `views/timeline.tests` looks back, and `removing.tests` removes vents. `notices.tests` sees that
  three notices at once cover no control, in over twenty sizes of window, and `views/recipe.tests`
  reads every share that the sliders can make.
- Fingers, clicks and keys. `swiping.tests` swipes and drags every slider in many directions,
  `double_click.tests` presses twice on each button over the picture, and `keys.tests` tries each
  shortcut from each kind of control. Touch is emulated, and no real phone has been tried. Stopping a
  glide, and typing in the chooser's open list, were only tried by hand, in Chromium.
- Larger fonts, which a page test can't set. `test/large_font.mjs` and `test/legible.mjs` drive
  Chromium themselves. The second measures the page's words and sliders at each size from 16 to 24, in
  nine windows, but not the names on the map, which don't grow.
- The clock's pace, and that a quiet moon's stops add nothing to keep. `site/src/world.tests` also
  compares every stop with a copy that was made at the time.
- All that's drawn. `site/src/app.tests` looks in the picture for specks, mist, rings, grit, lava,
  Jupiter, the sun and an eclipse. It uses a software GPU, and the page hasn't been tried on a real
  one.

It isn't proved that the page never stops. The limits on speed, tilt and bearing are checked at run
time, as are some indexes and sums, and a check that failed in a frame would stop the world.

## What the brief left open

- Eruptions that go on together mix their grains. The stripes beside each name show where its grains
  lie in the pile.
- A spot is a square 6 km wide. The ground is flat and has no edge, so what falls out of sight is
  kept too. The horizon's curve, the sky and the bedrock are scenery.
- Rock can show through a pile of fewer than eight grains. A pile's depth changes how it's lit, and
  how much it tints its neighbors.
- Specks meet only those of their own plume. That frost outflies red sulfur, and red outflies
  yellow, is this world's invention, so that a mixture sorts itself into rings.
- A vent's pressure is 1 for every 200 grains below it. A grain of frost weighs 1, sulfur 2 and
  grit 12. Any vent's grains count, so a vent that's opened under too much weight is sealed at once.
- A vent that runs out of what's in its mixture is only quiet, and a new mixture wakes it.
- The figures are read about ten times a second, and at once if another vent is selected or its state
  changes, or if a spot would be called bare that isn't.
- All the vents share a flow of about 8,000 grains a second, so many at once are each thinner.
- When fewer than two vents are erupting, and none has opened for 15 seconds, Io opens one itself,
  unless "Restless Io" is off. Starting again turns that off. Memory grows with every grain, so Io
  rests once there are 60 vents, which takes about an hour and 200 MB.
- At a stop, the clock and the words about resting still tell of the present. The sky is always the
  first picture's, and a vent that hadn't opened leaves the sliders blank.
- A vent takes a few hundred bytes for each second in which its figures change. So 400 vents that
  erupt together for ten minutes take 180 MB, which is twice what they would without stops.
- A vent that's opened where a sealed one was removed lies under the same grains, and so may be sealed
  at once.
- Removing a vent ends any drag on it.
- Notices are in the picture's top right corner, and scroll with it in a window so small that the whole
  page scrolls. Only the newest shows at a stop, or over a dialog in a low window.
- Every visit begins with the same three vents.

## Limits

These faults are known, and are left as they are.

- If you type O in the middle of a drag under "Read the ground", the rest of that drag tilts the
  selected vent.
- A pinch on the picture doesn't zoom. It opens a vent under each finger, and tilts one of them.
- A double click on the map outside About closes it, and also opens a vent.
- Turning fast forward off while Io is paused also ends the pause.
- Holding P down pauses and resumes at each repeat of the key, so a long press may leave Io running.
- Removing an erupting vent can leave fewer than two, so a restless Io may open another at once.
- The map doesn't move, so a vent can be out of sight on an upright tablet, or after you turn a phone.
  It's still in the chooser.
- In a wide window, such as 1366 by 560, a vent that's opened at the map's top edge has no glow in
  either view.
- At 568 by 270, a small phone on its side, the picture's edge cuts 19 pixels off "Back to now".
- At 320 by 200, "From above" overlaps the clock.
- In forced high contrast, the gauge has its figures but no bar.
- After the GPU crashes twice in a row, the page may say that it needs WebGPU, while Io runs on unseen.

## The code

`rules/` is the simulation. `world.stet` wraps it and runs as Wasm, `scene/` draws it, and `views/`
is the page around the picture. `choices.stet` has what the viewer has asked for, and `frames.stet`
has the loop that joins them all. Every slider is a `views/track.stet`, which asks `finger.stet` what a
touch means. No stop is a copy of the moon: each grain on the ground is dated, and `diary.stet` notes
a vent whenever it has changed. A removed vent stays in the moon's list with a mark, so that no number
changes and its grains are still accounted for.

The page uses Stet's look, icons, data table, tabs, dialog, toasts, tooltips and shortcuts. It
leaves out extra/panes, since the two views are one canvas at one scale, and zoomable and gestures,
since a drag aims a vent and the map doesn't move. "Look back" is the browser's own slider, since
range_slider is for two thumbs.
