footer { position: sticky; bottom: 0; z-index: 2; display: flex; flex-wrap: wrap; align-items: center; column-gap: 0.15rem; margin-top: auto; padding: 0.4rem 0; border-top: 1px solid var(--border); background: var(--background); }
[aria-pressed="true"] { color: var(--primary-foreground); background: var(--primary); }
.hint { width: 100%; font-size: 0.75rem; text-align: right; }
label { margin: 0 0 0 auto; font-size: 0.8rem; }

/* A finger needs no more than this, and with a large font the buttons would crowd out the controls. */
@media (pointer: coarse) {
  footer { --control-height: 44px; }
}
