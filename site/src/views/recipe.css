.presets { display: grid; grid-template-columns: repeat(3, 1fr); gap: 0.3rem; }
.presets button { justify-content: start; gap: 0.35rem; padding-inline: 0.4rem; font-size: 0.75rem; white-space: nowrap; }
.presets [aria-pressed="true"] { box-shadow: inset 0 0 0 1px var(--primary); }

/* Each preset has a small picture of what it paints. */
.ring { flex: none; width: 1.1rem; height: 1.1rem; border-radius: 50%; }
.ring-giant { background: radial-gradient(#222 35%, var(--red_sulfur) 50%); }
.ring-frost { background: radial-gradient(#222 25%, var(--frost) 45%); scale: 0.8; }
.ring-halo { background: radial-gradient(#222 35%, var(--yellow_sulfur) 50%); }
.ring-bullseye { background: radial-gradient(#222 14%, var(--yellow_sulfur) 22% 32%, var(--red_sulfur) 38% 52%, var(--frost) 58%); }
.ring-leaning { background: radial-gradient(at 25% 60%, #222 12%, var(--yellow_sulfur) 25% 42%, var(--red_sulfur) 52%); }
.ring-cinder { background: radial-gradient(black 25%, var(--grit)); }

/* The longest names need 14.5em, and "Remove" goes below if it wouldn't leave them that. */
.chooser { display: flex; flex-wrap: wrap; justify-content: end; gap: 0.3rem; }
select { flex: 1 1 14.5em; min-width: 0; font-size: min(1em, 100cqi / 14.5); font-weight: 600; }
fieldset { display: grid; gap: 0.15rem; margin: 0; padding: 0; border: 0; }
fieldset:disabled { opacity: 0.6; }

/* At a stop the readings are there to be read, so only the sliders fade. */
fieldset.past, fieldset.past label { opacity: 1; }

label { grid-template-columns: 5.8rem 1fr max(4rem, 4.3em); align-items: center; gap: 0.4rem; font-weight: 400; }
.reading { text-align: right; white-space: nowrap; font-variant-numeric: tabular-nums; color: var(--muted-foreground); }

@container (width < 18rem) {
  .presets { grid-template-columns: repeat(2, 1fr); }
}

/* Where a row would leave too short a track, the slider goes below its name and its reading. */
@container (width < 17rem) {
  label { grid-template-columns: 1fr auto; row-gap: 0; }
  label :global(input) { grid-area: 2 / 1 / auto / -1; }
}
