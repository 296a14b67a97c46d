hgroup { display: grid; justify-items: center; gap: 0.5rem; margin-block: 6vh 2rem; text-align: center }
hgroup :global(svg) { width: 3.5rem; height: 3.5rem; color: var(--primary-text); rotate: -12deg }
.columns { --column-width: 17rem; --gap: 1rem; align-items: stretch }
