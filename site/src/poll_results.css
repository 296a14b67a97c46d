.verdict { display: flex; align-items: center; gap: 1rem; border: 0; background: var(--selected) }
.verdict h2 { margin: 0; font-size: 1.35rem }
.verdict :global(svg) { flex: none; width: 2rem; height: 2rem; color: var(--primary-text) }

/* The look only draws a checkbox as a switch. */
[role=switch] { --track: var(--muted-foreground); --knob: 0.55rem }
[role=switch][aria-checked=true] { --track: var(--primary-text); --knob: 1.45rem }

[role=switch]::before {
  content: "";
  width: 2rem;
  height: 1.1rem;
  border-radius: 1rem;
  background: radial-gradient(circle at var(--knob), var(--card) 0.4rem, var(--track) 0.45rem);
  forced-color-adjust: none;
}
