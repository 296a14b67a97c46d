.mood-chart { display: grid; gap: 1.5rem 2rem; align-items: start }

@media (width >= 64rem) {
  .mood-chart { grid-template-columns: minmax(0, 1fr) 21rem }
  .wide-only { position: sticky; top: 4.5rem }
}

svg { display: block; width: 100%; height: auto; font-size: 13px }
text { dominant-baseline: central; fill: var(--foreground) }

.zone { fill: color-mix(in srgb, var(--tone) 14%, var(--background)); stroke: var(--background); stroke-width: 2 }
.zone-name { fill: var(--tone); font-weight: 700; text-anchor: middle }

.axes line { stroke: var(--foreground); stroke-opacity: 0.08 }
.axes line.zero { stroke-opacity: 0.25; stroke-dasharray: 3 4 }
.axes text { fill: var(--muted-foreground); font-size: 12px }
.net-tick { text-anchor: end }
.volume-tick { text-anchor: middle }

.dot { cursor: default }
.dot.mixed { --tone: var(--foreground) }  /* Gray would say that nobody cares. */
.dot circle { fill: var(--tone); stroke: var(--background); stroke-width: 1.5 }
.dot text { fill: var(--card); font-size: 12px; font-weight: 700; text-anchor: middle }
.sharing { margin: 0.5rem 0 0; font-size: 0.875em }

.legend { display: grid; gap: 1rem; grid-template-columns: repeat(auto-fit, minmax(17rem, 1fr)) }
.group h3 { margin: 0 0 0.4rem; color: var(--tone) }
.group small { font-weight: 400; color: var(--muted-foreground) }
.group :is(ul, p) { display: grid; gap: 0.3rem; margin: 0; padding: 0 }
.group li { display: flex; align-items: center; gap: 0.5rem; overflow-wrap: anywhere }
