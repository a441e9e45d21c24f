.picture { position: relative; overflow: hidden; min-height: 0; background: black; user-select: none; }
.picture > * { position: absolute; margin: 0; pointer-events: none; }
.picture > canvas { width: 100%; height: 100%; cursor: crosshair; pointer-events: auto; touch-action: none; outline-offset: -2px; }

hgroup { top: 0.7em; left: 1em; font-size: var(--caption); }
h1 { font: italic 400 clamp(1.1em, 2.4vw, 1.9em) / 1.2 Georgia, serif; color: #fbe9c0; }
hgroup p, .above { margin: 0; font-size: calc(0.68 * var(--caption)); letter-spacing: 0.1em; text-transform: uppercase; color: #fffc; text-shadow: 0 0 4px black; }
[role="timer"] { font-size: calc(0.95 * var(--caption)); letter-spacing: normal; font-variant-numeric: tabular-nums; color: white; }

/* The map begins at stage.stet's sky_share. */
.above { bottom: calc(58% + 0.25rem); left: var(--caption); }
.alert { top: 30%; left: 50%; translate: -50% -50%; font-size: min(1em, var(--caption)); }
