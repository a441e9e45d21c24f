# Umbrellas of Io

Open volcanic vents on Jupiter's airless moon, and let their plumes paint overlapping rings of
sulfur and frost. The picture shows Io edge on and from above, at one scale. Fine specks rise, crowd
into a canopy and rain down in a ring, while grit lands close by and slowly buries the vent. Every
three minutes the sun goes behind Jupiter, and the plumes glow in the dark.

`stet run` serves it. The picture needs a browser with WebGPU.

- **Press** to open a vent, and **drag** to tilt it. Start from a preset, or set its speed, tilt and
  mixture with the sliders, which steer it while it erupts.
- **Press a vent** to see where all its grains are, and how near it is to sealing.
- **Hover** over a spot, or touch it under "Read the ground", to see which eruptions covered it.
- Pause, fast forward, or start again on bare ground. `?` lists the keys.

## The rules

These are proved, of the code in `site/src/rules`, for every call that returns.

| Rule | Where |
|-|-|
| For each vent and material, the supply equals the grains below, plus those flying, plus those that really lie on the ground. None of these is ever negative, and the ledger's figures add up in the same way. | `moon`, `vent`, `books` |
| The ground keeps every fall. As time passes, no grain is removed or reordered. Every grain came from a vent that exists. | `ground`, `moon` |
| A vent is sealed only if the grains on it outweigh its pressure, and a sealed vent throws nothing. | `moon`, `vent` |
| The materials that show at a spot are just those of its top eight grains. | `surface` |
| A spot's history has each eruption that left a grain there, once, in the order in which they first reached it, and no other. | `history` |

These are only tested:

- Flight, and so where each grain lands: parabolas under Io's gravity, the canopy, the ring, grit
  landing close by, and what a tilt does.
- That a vent erupts at all, in the proportions of its mixture, and that it does seal as soon as
  it's outweighed. So are the figures for its pressure and for each grain's weight.
- Turning the top grains into a color, and a history's counts and stripes.
- All that's drawn or written on the page, and the controls. `site/src/app.tests` looks in the
  picture for specks, mist, rings, grit, lava, Jupiter, the sun and an eclipse. It uses a software GPU,
  and the page hasn't been tried on a real one.

## What the brief left open

- Eruptions that go on together mix their grains, so "in order" means by first arrival. The stripes
  beside each name show where its grains lie in the pile.
- A spot is a square 6 km wide. The ground is flat and has no edge, so what falls out of sight is
  kept too. The horizon's curve, the sky and the bedrock are scenery.
- Rock shows through a pile of fewer than eight grains. A pile's depth changes only how it's lit.
- Specks meet only those of their own plume. That frost outflies red sulfur, and red outflies
  yellow, is this world's invention, so that a mixture sorts itself into rings.
- Pressure falls as the supply runs down. Any vent's grains can seal a vent, and that's for good. One
  that runs out of what's in its mixture is only quiet, and a new mixture wakes it.
- All the vents share a flow of about 8,000 grains a second, so many at once are each thinner.
- When fewer than two vents are erupting, Io opens one itself, unless "Restless Io" is off. Starting
  again turns that off. Memory grows with every grain, so Io rests once there are 60 vents, which
  takes about an hour and 200 MB. You can still open more.
- Nothing is saved. A reload begins with the same three vents.

## The code

`rules/` is the simulation. `world.stet` wraps it and runs as Wasm, `scene/` draws it, and `views/`
is the page around the picture. `frames.stet` has the loop that joins them.

The page uses Stet's look, icons, data table, tabs, dialog, toasts, tooltips and shortcuts. It
leaves out extra/panes, since the two views are one canvas at one scale, and zoomable and gestures,
since a drag aims a vent and the map doesn't move.
