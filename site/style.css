@import "stet/look";

@palette { color: #7a4fd6 }

:root {
  --font-heading: "Iowan Old Style", "Palatino Linotype", Palatino, Georgia, serif;
  --glass: rgb(18 16 58 / 0.62);
  --lilac: #d9c8ff;
  --gold: #ffd76a;
  --coral: #ff6f61;
  --rival: #cdf2e4;
  --violet: #6534c4;
  --paper: #f7f1e3;
  --ink: #2a1d5c;
  --faded-ink: #655c85;
  --rule: #d9cfc0;

  /* The chart's dots, its pictures of rafts and its key all use these, so that they match. */
  --bubble-outline: #4a3a8c;
  --adrift-outline: #d4483b;
}

/* Each watch has one color, in the day's gauge and on the chart. */
.watch-dawn { --watch: #ffb391 }
.watch-trades { --watch: #7cc4f2 }
.watch-noon { --watch: #ffe48a }
.watch-squall { --watch: #93a0b4 }
.watch-dusk { --watch: #e88fb4 }
.watch-night { --watch: #8a8ce8 }

body { margin: 0; background: #101c4a }

main { position: fixed; inset: 0; overflow: hidden; color: white }

canvas {
  display: block;
  width: 100%;
  height: 100%;
  cursor: pointer;
  touch-action: none;
  -webkit-tap-highlight-color: transparent;
}

/* A long press is the whole game, so it mustn't select anything. */

canvas, .deck, .curtain {
  -webkit-user-select: none;
  user-select: none;
  -webkit-touch-callout: none;
}

/* The last row is kept for the coach's longest line, so that the stage stays put as lines change. */
.deck {
  --edge: 0.9rem;
  --coach-height: 2.85rem;
  position: absolute;
  inset: var(--edge);
  display: grid;
  grid-template:
    "readings day controls" auto
    "readings . ." auto
    "stage stage stage" minmax(0, 1fr)
    "coach coach coach" minmax(var(--coach-height), auto)
    / 1fr minmax(0, 22rem) 1fr;
  gap: 0 0.5rem;
  place-items: start;
  pointer-events: none;
}

/* In a window that's too small for the game, the stage goes under the panels and doesn't vanish. */
.stage {
  grid-area: stage;
  place-self: stretch;
  min-width: 30vw;
  min-height: 30vh;
  margin-inline: calc(-1 * var(--edge));
}

.controls { grid-area: controls; display: flex; gap: 0.5rem; justify-self: end; pointer-events: auto }

.controls button {
  width: 2.75rem;
  height: 2.75rem;
  padding: 0;
  border: 0;
  border-radius: 50%;
  background: var(--glass);
  color: white;
}

.coach { grid-area: coach; place-self: end center; margin-bottom: 0.3rem }

.coach p {
  margin: 0;
  padding: 0.5rem 1.2rem;
  border-radius: 1.3rem;
  background: var(--glass);
  font-size: 1.05rem;
  text-align: center;
}

.coach .urgent { background: #b3322b }

/* The sea fades into the chart's paper. */
.curtain {
  position: absolute;
  inset: 0;
  display: grid;
  place-items: center;
  margin: 0;
  font: italic clamp(3rem, 14vmin, 7rem) var(--font-heading);
  animation: curtain 1.8s ease-in forwards;
}

@keyframes curtain {
  to { background: var(--paper); color: var(--ink) }
}

/* A friend's name has a box of its own, so that nothing in it can turn or cover the words around it. */
bdi { display: inline-block; overflow: clip; overflow-clip-margin: 0.2em; text-overflow: ellipsis; white-space: pre }

.launch {
  height: auto;
  padding: 0.75rem 2.2rem;
  border: 0;
  border-radius: 2rem;
  background: var(--gold);
  color: #2a1560;
  font-size: 1.15rem;
  font-weight: 700;
}

.launch:hover { background: #ffe59b }

dialog { background: #1d1a4e; color: white }
dialog h2 { font: italic 2rem var(--font-heading) }
dialog ul { padding: 0; list-style: none }
dialog li { margin-block: 0.4rem }
dialog b { color: var(--gold) }

/* A wide window has room for the raft beside the readings. */
@media (min-aspect-ratio: 5/4) {
  .stage { grid-row-start: 2; margin-left: 13.5rem }
}

@media (max-width: 48rem) {
  .deck { --coach-height: 4.4rem }
}

@media (max-width: 40rem) {
  .deck {
    --edge: 0.5rem;
    --coach-height: 5.2rem;
    grid-template:
      "readings day" auto
      "readings controls" auto
      "stage stage" minmax(0, 1fr)
      "coach coach" minmax(var(--coach-height), auto)
      / auto 1fr;
  }

  .controls { margin-top: 0.5rem }
  .coach p { padding-inline: 0.8rem; font-size: 0.95rem; line-height: 1.3 }
}

/* A phone on its side has no height to spare, so the panels go astern, and the buttons to the edge. */
@media (min-aspect-ratio: 5/4) and (max-height: 36rem) {
  .deck {
    --edge: 0.5rem;
    grid-template:
      "readings stage controls" auto
      "day stage controls" auto
      "coach stage controls" minmax(0, 1fr)
      / 11.5rem minmax(0, 1fr) auto;
    gap: 0.4rem 0;
  }

  .stage { grid-area: stage; margin: calc(-1 * var(--edge)) 0 }
  .controls { flex-direction: column; margin-top: 0 }
  .coach { place-self: end stretch; margin-bottom: 0 }
  .coach p { padding-inline: 0.7rem; border-radius: 0.9rem; font-size: 0.95rem; line-height: 1.25 }
}
