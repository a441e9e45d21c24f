/* Its button has the focus, which would otherwise scroll a phone past the first words. */
footer { position: sticky; bottom: 0; pointer-events: none; }
footer button { pointer-events: auto; }
