# Umbrellas of Io

Open volcanic vents on Jupiter's airless moon, and let their plumes paint overlapping rings of
sulfur and frost. The picture shows Io edge on and from above, at one scale. Fine specks rise, crowd
into a canopy and rain down in a ring, while grit lands close by and slowly buries the vent. Every
three minutes the sun goes behind Jupiter, and the plumes glow in the dark.

`stet run` serves it. The picture needs a browser with WebGPU.

- **Press** to open a vent, and **drag** to tilt it. Start from a preset, or set its speed, tilt and
  mixture with the sliders, which steer it while it erupts.
- **Press a vent** to see where all its grains are, and how near it is to sealing.
- **Hover** over a spot, or touch it under "Read the ground", to see which eruptions covered it.
- Pause, fast forward, or start again on bare ground. `?` lists the keys.

## The rules

These are proved for every call that returns, however many vents there are and however deep a pile
is. They hold of `World`, which is what the page calls, unless the last column says otherwise.

| Rule | Where | Where the proof stops |
|-|-|-|
| For each vent and material, the supply equals the grains below, plus those flying, plus those that really lie on the ground. None of these is ever negative, and every grain came from a vent that exists. | `moon`, `vent` | |
| The ground keeps every fall. Opening, steering and the passing of time remove no vent, and remove or reorder no grain. | `ground`, `moon`, `world` | Starting again removes them all. |
| A frame keeps all of that unless a clearing has been asked for. | `controls`, `frames`, `app` | That it's only asked for after a yes is tested. |
| A vent is sealed if the grains on it outweigh its pressure, and only then. A seal is for good, and a sealed vent throws nothing and can't be steered. | `moon`, `vent`, `world` | |
| Opening adds one full vent, with the spot and recipe that it's given. Steering changes just that vent's recipe. No vent throws what isn't in its mixture. | `moon`, `world` | Which spot, vent and recipe the controls pass is tested. |
| A grain lands just if a step has taken it below the ground, and goes on top of the pile that's under it. | `plume`, `vent` | This is proved of `take_landed` and `lay`. That each step calls them, with the vent's place, is tested. |
| Each pixel in the picture of the deposits is up to date. Its color depends only on its spot's top eight grains, and is scaled by the pile's depth. | `surface`, `paint`, `world` | The colors, their mixing, the scale and the drawing are tested. |
| A spot's history has each eruption that left a grain there, once, in the order in which they first reached it, and no other. Its counts are those of the whole pile. | `history`, `world`, `controls` | Its stripes, and finding the spot under the pointer, are tested. |
| Each figure for the ledger and the gauge is the selected vent's own when it's read. Every vent is reported, with its own place, recipe and state. | `books`, `report`, `world`, `controls` | When they're read, and how the views print them, are tested. |
| There are as many specks to draw as there are flying grains. | `speck`, `world` | Their places and materials are tested. |
| Io opens no vent by itself once there are 60. | `unrest` | This is proved of `unrest.stir`. That it does open them is tested. |

A world in which time stood still would keep all of those. So these matter too, and are only tested:

- That every vent erupts, with its share of the flow, in the proportions of its mixture, and that
  its grains all come down. `site/src/world.tests` has seventy vents, and a pile of over 300 grains.
- Flight: parabolas under Io's gravity, the canopy, the rings and their order, grit landing close
  by, and what a tilt does.
- The small helpers that the claims share with the code, such as `Tally.get`, `Ground.pile`,
  `Cell.at` and `Cell.center`.
- All that's written on the page, and the controls. `site/src/views/panel.tests` reads the figures
  back frame by frame.
- All that's drawn. `site/src/app.tests` looks in the picture for specks, mist, rings, grit, lava,
  Jupiter, the sun and an eclipse. It uses a software GPU, and the page hasn't been tried on a real
  one.

The limits on speed, tilt and bearing are checked at run time, as are some indexes and sums. It isn't
proved that those checks always pass, and one that failed in a frame would stop the world.

## What the brief left open

- Eruptions that go on together mix their grains, so "in order" means by first arrival. The stripes
  beside each name show where its grains lie in the pile.
- A spot is a square 6 km wide. The ground is flat and has no edge, so what falls out of sight is
  kept too. The horizon's curve, the sky and the bedrock are scenery.
- Rock shows through a pile of fewer than eight grains. A pile's depth changes only how it's lit.
- Specks meet only those of their own plume. That frost outflies red sulfur, and red outflies
  yellow, is this world's invention, so that a mixture sorts itself into rings.
- A vent's pressure is 1 for every 200 grains below it. A grain of frost weighs 1, sulfur 2 and
  grit 12. Any vent's grains count, so a vent that's opened under too much weight is sealed at once.
- A vent that runs out of what's in its mixture is only quiet, and a new mixture wakes it.
- The figures are read about ten times a second, and at once if another vent is selected or its state
  changes.
- All the vents share a flow of about 8,000 grains a second, so many at once are each thinner.
- When fewer than two vents are erupting, and none has opened for 15 seconds, Io opens one itself,
  unless "Restless Io" is off. Starting again turns that off. Memory grows with every grain, so Io
  rests once there are 60 vents, which takes about an hour and 200 MB. You can still open more.
- Nothing is saved. A reload begins with the same three vents.

## The code

`rules/` is the simulation. `world.stet` wraps it and runs as Wasm, `scene/` draws it, and `views/`
is the page around the picture. `frames.stet` has the loop that joins them.

The page uses Stet's look, icons, data table, tabs, dialog, toasts, tooltips and shortcuts. It
leaves out extra/panes, since the two views are one canvas at one scale, and zoomable and gestures,
since a drag aims a vent and the map doesn't move.
