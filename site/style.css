@import "stet/look";

@palette { color: #5b3cc4; gray: warm }

:root { --radius: 9px; --font-size: 15px }

/* Teal and orange can be told apart with any common color blindness. */
.for, .wanted { --tone: light-dark(#0b7a70, #45d0bf) }
.against, .unwanted { --tone: light-dark(#b93d0a, #fb9a5b) }
.divisive { --tone: var(--primary-text) }
.fervent { --tone: light-dark(#b0176f, #f78fc7) }
.ignored { --tone: var(--muted-foreground) }

.credit-square { fill: var(--tone) }
.badge.mood { color: var(--tone); background: color-mix(in srgb, var(--tone) 10%, var(--card)) }
.price-tag { width: fit-content; white-space: normal }

.rank {
  flex: none;
  min-width: 1.6rem;
  padding-inline: 0.3rem;
  border-radius: 1rem;
  font-size: 0.8rem;
  font-weight: 700;
  line-height: 1.6rem;
  text-align: center;
  color: var(--card);
  background: var(--tone);
}

h1, h2, h3, p { overflow-wrap: anywhere }
.card :is(h3, p) { margin-block: 0 }
.form-card { max-width: 36rem }
.description { max-width: 65ch; white-space: pre-line; color: var(--muted-foreground) }

/* A line of short facts, such as a poll's stage, allowance and deadline. */
.facts { display: flex; flex-wrap: wrap; gap: 0.4rem 1.25rem; padding: 0; list-style: none }
.facts > li { display: flex; align-items: center; gap: 0.4rem; color: var(--muted-foreground) }
header:has(+ .facts) { margin-bottom: 0 }
header + .facts { margin-block: 0.75rem 1.75rem }

.cards { display: grid; gap: 0.75rem; padding: 0; list-style: none }

/* The aside comes first on a phone, and stays in view beside the rest on a wider screen. */
.with-sidebar { display: grid; gap: 1.5rem 2rem; grid-template-columns: minmax(0, 1fr) }

@media (width >= 56rem) {
  .with-sidebar { grid-template-columns: minmax(0, 1fr) 19rem; align-items: start }
  .with-sidebar > aside { grid-area: 1 / 2; position: sticky; top: 4.5rem }
}

.fallback { max-width: 54rem; margin-inline: auto; padding: 2rem 1rem }
.lobby { max-width: 37rem; margin-top: 8vh }
.sign-in { width: 100%; max-width: 24rem; margin-inline: auto }
.signed-out { visibility: hidden }
.sign-in-again { width: 26rem; border: 0; background: none; box-shadow: none }
.sign-in-again[open] { display: grid; gap: 1rem }
.sign-in-again > .row { order: -1 }
.sign-in-again::backdrop { background: var(--background) }
