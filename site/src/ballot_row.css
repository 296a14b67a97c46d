.ballot-row { display: flex; flex-wrap: wrap; align-items: center; gap: 0.75rem 1rem; padding: 0.75rem 1.25rem }
.ballot-row:is(.for, .against) { border-color: color-mix(in srgb, var(--tone) 55%, var(--card)) }
.text { flex: 100 1 14rem; min-width: 0; display: grid; gap: 0.25rem }

.stepper { flex: 1 0 auto; display: flex; align-items: start }
.step, .cost { display: grid; justify-items: center; gap: 0.25rem; white-space: nowrap }
.step { width: 3.5rem }
.step button { width: 2.75rem; height: 2.75rem; border-radius: 50%; touch-action: manipulation }
small { color: var(--muted-foreground); font-variant-numeric: tabular-nums }

output { width: 5.5rem; line-height: 2.75rem; text-align: center; color: var(--tone, var(--muted-foreground)) }
:is(.for, .against) output { font-weight: 700 }

.cost { width: 4.5rem }
.cost :global(svg) { width: 3.75rem; background: var(--secondary); border-radius: 4px; padding: 2px }

@media (width < 24rem) {
  .ballot-row { gap: 0.5rem 0; padding-inline: 0.6rem }
}
