/* What the views share: the colors, and how the picture and the panel divide the window. Each view's
   own styles are beside it, in src/views. */
@import "stet/look";
@palette { color: #f2b632; gray: warm }

:root {
  --font-size: 14px;
  --spacing: 3.5px;
  --panel-width: clamp(340px, 40vw, 21.25rem);
  --red_sulfur: #ec5128;
  --yellow_sulfur: #f7d040;
  --frost: #cfe2fa;
  --grit: #77706c;
}

.of-red_sulfur { --material: var(--red_sulfur); }
.of-yellow_sulfur { --material: var(--yellow_sulfur); }
.of-frost { --material: var(--frost); }
.of-grit { --material: var(--grit); }

.hint { margin: 0; font-size: 0.8rem; color: var(--muted-foreground); }

body { margin: 0; background: black; }

/* The panel grows with the browser's font where there's room. */
main { display: grid; grid-template-columns: minmax(0, 1fr) var(--panel-width); height: 100dvh; }
aside { border-left: 1px solid var(--border); }

/* A caption stands for a rem in the words over the picture. They grow from 16px only as far as leaves
   the picture 22 captions each way. "Looking back at 1:20:00" and its button are nearly 20 wide. The
   sky, which is 42% of the height, needs 9 for the heading, that banner and "From above". */
main { --caption: min(1rem, max(16px, min(100vw - var(--panel-width), 100dvh) / 22)); }

/* On a phone the picture stays in sight while the controls scroll below it. */
@media (max-width: 900px) and (orientation: portrait) {
  main { grid-template: min(60dvh, 120vw) minmax(0, 1fr) / minmax(0, 1fr); --panel-width: 0px; }
  aside { border-left: 0; }
}

/* A window that's both narrow and low, as at a high zoom, scrolls as a whole. */
@media (max-width: 560px) and (orientation: landscape) {
  main { grid-template: 80dvh auto / minmax(0, 1fr); height: auto; --panel-width: 0px; }
  aside { border-left: 0; }
}
