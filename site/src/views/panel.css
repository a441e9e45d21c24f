/* It's a container, so that each of its parts can rearrange itself by the panel's width in rem. */
aside { container-type: inline-size; display: flex; flex-direction: column; gap: 0.7rem; overflow-y: auto; padding: 0 16px; background: var(--background); }
aside > :global(*) { flex: none; }
aside :global([role="tablist"]) { flex-wrap: wrap; row-gap: 0; }
.tool { display: grid; grid-template-columns: minmax(0, 1fr); gap: 0.5rem; margin: 0; padding: 0; }

/* A control that gets the focus is scrolled clear of "Look back", and of the toolbar and its line about resting. */
aside > :global(:not(label, footer) :is(button, select, input)) { scroll-margin-block: 2.6rem 4.5rem; }
