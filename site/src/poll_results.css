.verdict { display: flex; align-items: center; gap: 1rem; border: 0; background: var(--selected) }
.verdict h2 { margin: 0; font-size: 1.35rem }
.verdict :global(svg) { flex: none; width: 2rem; height: 2rem; color: var(--primary-text) }
