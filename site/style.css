@import "stet/look";
@palette { color: #f2b632; gray: warm }

:root {
  --font-size: 14px;
  --spacing: 3.5px;
  --panel-width: clamp(340px, 40vw, 21.25rem);
  --red_sulfur: #ec5128;
  --yellow_sulfur: #f7d040;
  --frost: #cfe2fa;
  --grit: #77706c;
}

.of-red_sulfur { --material: var(--red_sulfur); }
.of-yellow_sulfur { --material: var(--yellow_sulfur); }
.of-frost { --material: var(--frost); }
.of-grit { --material: var(--grit); }

body { margin: 0; background: black; }
main { display: grid; grid-template-columns: minmax(0, 1fr) var(--panel-width); height: 100dvh; }

/* This stands for a rem in the words over the picture, which grow only as far as the picture has room. */
main { --caption: min(1rem, max(16px, min(100vw - var(--panel-width), 100dvh) / 22)); }

/* The panel grows with the browser's font where there's room. Where there isn't, each of its parts
   rearranges itself by the panel's width in rem. */
aside { container-type: inline-size; display: flex; flex-direction: column; gap: 0.7rem; overflow-y: auto; padding: 0 16px; border-left: 1px solid var(--border); background: var(--background); }
aside > * { flex: none; margin: 0; }
[role="tablist"] { flex-wrap: wrap; row-gap: 0; }
.tool { display: grid; grid-template-columns: minmax(0, 1fr); gap: 0.5rem; padding: 0; }
.hint { margin: 0; font-size: 0.8rem; color: var(--muted-foreground); }

/* A control that gets the focus is scrolled clear of "Look back", and of the toolbar and its line about resting. */
aside > :not(label, footer) :is(button, select, input) { scroll-margin-block: 2.6rem 4.5rem; }

/* Notices go in the picture's top right corner, which no control or dialog's button reaches, and scroll
   with it. The list's own style would fix it to the window. There's only room for the newest above
   "Back to now", or above a dialog's buttons in a low window. */
.toasts { --toasts-inset: 0 calc(var(--panel-width) + 0.5rem) auto auto; position: absolute !important; width: max-content; font-size: min(1em, var(--caption)); }
.toast { --control-height: calc(1.5 * var(--caption)); margin-top: 8px; padding: 1.5px 3px 1.5px 10px; }
main:has(.banner) .toast + .toast { display: none; }

@media (max-height: 20rem) {
  main:has(dialog) .toast + .toast { display: none; }
  .confirm-buttons { flex-wrap: nowrap; }
}

/* On a phone the picture stays in sight while the controls scroll below it. */
@media (max-width: 900px) and (orientation: portrait) {
  main { grid-template: min(60dvh, 120vw) minmax(0, 1fr) / minmax(0, 1fr); --panel-width: 0px; }
  aside { border-left: 0; }
}

/* A window that's both narrow and low, as at a high zoom, scrolls as a whole. */
@media (max-width: 560px) and (orientation: landscape) {
  main { grid-template: 80dvh auto / minmax(0, 1fr); height: auto; --panel-width: 0px; }
  aside { border-left: 0; }
}
