p { margin: 0 }

.readings, .day {
  padding: 0.6rem 0.9rem 0.75rem;
  border-radius: 0.9rem;
  background: var(--glass);
  font-size: 0.85rem;
  font-variant-numeric: tabular-nums;
}

.readings { grid-area: readings }
.distance { font: 2rem/1.15 var(--font-heading) }

.gauge {
  display: grid;
  grid-template-columns: 2.4rem 6rem 2.3rem;
  gap: 0.4rem;
  align-items: center;
}

.gauge b { text-align: end }

/* It takes its width from the gauges, so that the panel keeps its size as the reading changes. */
.gap {
  display: flex;
  justify-content: space-between;
  align-items: baseline;
  contain: inline-size;
  color: var(--rival);
  white-space: nowrap;
}

.gap small { color: inherit; font-size: 0.75rem }

/* A name has no room beside the longest reading, so it gets a line of its own. */
.gap:has(:global(bdi)) { flex-direction: column; align-items: stretch; line-height: 1.2 }
.gap :global(bdi) { max-width: calc(100% - 2em) }

.bar { height: 0.4rem; border-radius: 1rem; background: rgb(255 255 255 / 0.22); overflow: hidden }
.bar > span { display: block; height: 100%; background: var(--lilac) }
.gauge .bar > span { transition: width 0.3s }
.low { color: #ffb4aa }
.low .bar > span { background: var(--coral) }

.day { grid-area: day; width: min(22rem, 100%); justify-self: center }
.day p {
  display: flex;
  flex-wrap: wrap;
  justify-content: space-between;
  gap: 0 0.5rem;
  white-space: nowrap;
}

.watches {
  display: grid;
  grid-auto-flow: column;
  grid-auto-columns: 1fr;
  gap: 3px;
  margin-top: 0.35rem;
}

.watches .bar > span { background: var(--watch) }

@media (max-width: 40rem) {
  .distance { font-size: 1.6rem }
  .gauge { grid-template-columns: 2.2rem 2.6rem 2.1rem }
  .day { width: 100% }
  .gap { flex-direction: column; line-height: 1.2 }
}

@media (max-width: 22rem) {
  .readings, .day { padding-inline: 0.6rem }
  .gauge { grid-template-columns: 2.2rem 1.7rem 2.1rem }
}

@media (min-aspect-ratio: 5/4) and (max-height: 36rem) {
  .readings, .day { width: 100%; padding: 0.45rem 0.7rem 0.55rem }
  .distance { font-size: 1.6rem }
  .gauge { grid-template-columns: 2.2rem 1fr 2.3rem }
  .gap { flex-direction: row }
}
