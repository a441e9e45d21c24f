/* The map begins at stage.stet's sky_share. */
svg { position: absolute; top: 42%; width: 100%; height: 58%; pointer-events: none; fill: none; stroke: white; }
text { font-size: 12px; font-weight: 500; text-anchor: middle; fill: white; stroke: #000a; stroke-width: 3px; stroke-linejoin: round; paint-order: stroke; }
.plug { fill: #111; stroke: #fff8; }
.handle, .probe { stroke-width: 1.5px; filter: drop-shadow(0 0 1px black); }
