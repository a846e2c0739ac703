.frame { padding: 0.5rem 0.3rem 2rem 3.2rem; color: var(--faded-ink); font-size: 0.75rem }

.plot {
  position: relative;
  height: clamp(13rem, 42vh, 24rem);
  cursor: crosshair;
  touch-action: pan-y;
  user-select: none;
}

.plot > * { position: absolute; pointer-events: none }

.bands { inset: 0; display: flex }

.bands div {
  position: relative;
  flex: 1;
  background: linear-gradient(color-mix(in srgb, var(--watch) 45%, transparent), color-mix(in srgb, var(--watch) 12%, transparent));
}

.bands span {
  position: absolute;
  inset: 100% 0 auto;
  padding-top: 0.4rem;
  line-height: 1.1;
  text-align: center;
}

.gridline { inset-inline: 0; border-top: 1px solid rgb(42 29 92 / 0.13) }

.gridline span {
  position: absolute;
  right: 100%;
  padding-right: 0.75rem;
  white-space: nowrap;
  translate: 0 -50%;
}

.course, .rival-course { inset: 0; width: 100%; height: 100%; overflow: visible }
.course polygon { fill: rgb(101 52 196 / 0.13) }

polyline {
  fill: none;
  stroke: var(--violet);
  stroke-width: 2;
  vector-effect: non-scaling-stroke;
}

.plot { --rival-ink: #1d7566 }
.rival-course polyline { stroke: var(--rival-ink); stroke-dasharray: 6 4 }
.rival-end { width: 8px; height: 8px; background: var(--rival-ink); rotate: 45deg; translate: -50% -50% }
.rival-label { top: 0.4rem; left: 0.5rem; margin: 0; color: var(--rival-ink); font-weight: 700 }

.rival-label { right: 0; white-space: nowrap }
.rival-label :global(bdi) { max-width: calc(100% - 6rem) }

.rival-label::before {
  content: "";
  display: inline-block;
  width: 1.4rem;
  margin-inline-end: 0.4rem;
  border-top: 2px dashed;
  vertical-align: middle;
}

.landmark { --portrait-water: none; width: 11%; aspect-ratio: 1; translate: -50% -96% }

.dot, .chosen { border-radius: 50%; translate: -50% -50% }
.dot { width: clamp(4px, 0.55vw, 7px); aspect-ratio: 1 }
.grown { background: var(--gold); outline: 1px solid var(--bubble-outline) }
.popped { background: var(--coral) }
.broken { z-index: 1; background: var(--coral); outline: 1.5px dashed var(--adrift-outline); outline-offset: 3px }
.chosen { z-index: 1; width: 20px; height: 20px; border: 3px solid var(--ink) }
