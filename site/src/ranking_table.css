.placing { display: flex; align-items: center; gap: 0.75rem; padding-block: 0.35rem; overflow-wrap: anywhere }
.placing small { display: block; font-weight: 400 }
.net { font-size: 1.15em }
small { color: var(--muted-foreground) }

/* A pick goes under its price, since a tablet has no room for another column. */
.priced { display: grid; justify-items: end; align-items: center; gap: 0.15rem 0.5rem }

/* The two sides' bars grow away from each other, on one scale. */
.sides { display: grid; grid-template-columns: repeat(2, minmax(7rem, 1fr)); gap: 2px }
.side { display: grid; gap: 0.2rem; padding-block: 0.35rem; justify-items: start }
.side.against { justify-items: end }
.bar { height: 0.6rem; border-radius: 2px; background: var(--tone) }
.side small { padding-inline: 0.3rem }
.side b { color: var(--tone) }

/* On a phone's card, the bars go under the cell's label and not beside it. */
@media (width <= 48rem) {
  .ranking :global(td:has(.sides)) { padding-inline: 0 }
  .ranking :global(td:has(.sides))::before { display: block; float: none; margin: 0 }
  .priced { display: flex }
}

@media (48rem < width < 56rem) {
  .ranking :global(:is(td, th):not(:first-child)) { padding-inline: 0.3rem }
}

@media (width >= 56rem) {
  .ranking :global(th:first-child) { width: 40% }
  .ranking :global(th:nth-child(3)) { width: 32%; text-align: center }
}
