.wallet { display: grid; gap: 0.6rem }
.balance { color: var(--muted-foreground) }
.balance strong { font-size: 2.25rem; line-height: 1; color: var(--foreground); font-variant-numeric: tabular-nums }

.tokens { display: grid; grid-template-columns: repeat(10, 1fr); gap: 4px }
.tokens.many { grid-template-columns: repeat(25, 1fr); gap: 2px }
.tokens.very-many { grid-template-columns: repeat(40, 1fr) }
i { aspect-ratio: 1; border-radius: 22%; background: var(--tone, var(--accent)); transition: background 200ms }

.spending { display: flex; justify-content: space-between; font-size: 0.875em }
.spending > span { color: var(--tone) }

/* The credits shrink to one bar. */
@media (width < 56rem) {
  .balance strong { font-size: 1.25rem }
  .tokens, .tokens.many { display: flex; gap: 0; height: 0.5rem; border-radius: 1rem; overflow: hidden }
  i { flex: 1; aspect-ratio: auto; border-radius: 0 }
  .spending { display: none }
}
