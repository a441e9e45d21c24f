/* The look would stretch a label's field across every column. */
input { grid-column: auto; min-width: 0; height: 1.5rem; margin: 0; }

/* A tinted slider has a plain line, and a thumb in its material's color if it has one. */
.tinted { background: linear-gradient(#fff3, #fff3) center / 100% 2px no-repeat; color: var(--material, #d8c7a4); }
.tinted::-webkit-slider-thumb { background: currentcolor; border: 0; border-image: none; box-shadow: none; }
.tinted::-moz-range-thumb { background: currentcolor; border: 0; }
.tinted:focus-visible { outline: 2px solid var(--primary); }
