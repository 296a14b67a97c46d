/* The look only draws a checkbox as a switch. */
[role=switch] { --track: var(--muted-foreground); --knob: 0.55rem }
[role=switch][aria-checked=true] { --track: var(--primary-text); --knob: 1.45rem }

[role=switch]::before {
  content: "";
  width: 2rem;
  height: 1.1rem;
  border-radius: 1rem;
  background: radial-gradient(circle at var(--knob), var(--card) 0.4rem, var(--track) 0.45rem);
  forced-color-adjust: none;
}
