/* Notices go in the picture's top right corner, which no control or dialog's button reaches, and scroll
   with it. The list's own style would fix it to the window. */
.notices { --toasts-inset: 0 calc(var(--panel-width) + 0.5rem) auto auto; position: absolute !important; width: max-content; font-size: min(1em, var(--caption)); }
.notices :global(.toast) { --control-height: calc(1.5 * var(--caption)); margin-top: 8px; padding: 1.5px 3px 1.5px 10px; }

/* There's only room for the newest above "Back to now". */
:global(main:has(.banner)) .notices :global(.toast + .toast) { display: none; }

/* The same goes for a dialog's buttons in a low window, and those keep to one row, to stay below it. */
@media (max-height: 20rem) {
  :global(main:has(dialog)) .notices :global(.toast + .toast) { display: none; }
  :global(.confirm-buttons) { flex-wrap: nowrap; }
}
