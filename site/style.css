@import "stet/look";

@palette { color: #7a4fd6 }

:root {
  --font-heading: "Iowan Old Style", "Palatino Linotype", Palatino, Georgia, serif;
  --glass: rgb(18 16 58 / 0.62);
  --lilac: #d9c8ff;
  --gold: #ffd76a;
  --coral: #ff6f61;
  --violet: #6534c4;
  --paper: #f7f1e3;
  --ink: #2a1d5c;
  --faded-ink: #655c85;
  --rule: #d9cfc0;
}

/* Each watch has one color, in the day's gauge and on the chart. */
.watch-dawn { --watch: #ffb391 }
.watch-trades { --watch: #7cc4f2 }
.watch-noon { --watch: #ffe48a }
.watch-squall { --watch: #93a0b4 }
.watch-dusk { --watch: #e88fb4 }
.watch-night { --watch: #8a8ce8 }

body { margin: 0; background: #101c4a }

main { position: fixed; inset: 0; overflow: hidden; color: white }

canvas {
  display: block;
  width: 100%;
  height: 100%;
  cursor: pointer;
  touch-action: none;
  -webkit-tap-highlight-color: transparent;
}

/* A long press is the whole game, so it mustn't select anything. */

canvas, .deck, .coach, .curtain {
  -webkit-user-select: none;
  user-select: none;
  -webkit-touch-callout: none;
}

.deck {
  position: absolute;
  inset: 0.9rem 0.9rem auto;
  display: grid;
  grid-template-columns: 1fr minmax(0, 22rem) 1fr;
  gap: 0.5rem;
  align-items: start;
  justify-items: start;
  pointer-events: none;
}

.controls { display: flex; gap: 0.5rem; justify-self: end; pointer-events: auto }

.controls button {
  width: 2.75rem;
  height: 2.75rem;
  padding: 0;
  border: 0;
  border-radius: 50%;
  background: var(--glass);
  color: white;
}

.coach {
  position: absolute;
  inset: auto 1rem 1.2rem;
  display: grid;
  justify-items: center;
  pointer-events: none;
}

.coach p {
  margin: 0;
  padding: 0.5rem 1.2rem;
  border-radius: 1.3rem;
  background: var(--glass);
  font-size: 1.05rem;
  text-align: center;
}

.coach .urgent { background: #b3322b }

/* The sea fades into the chart's paper. */
.curtain {
  position: absolute;
  inset: 0;
  display: grid;
  place-items: center;
  margin: 0;
  font: italic clamp(3rem, 14vmin, 7rem) var(--font-heading);
  animation: curtain 1.8s ease-in forwards;
}

@keyframes curtain {
  to { background: var(--paper); color: var(--ink) }
}

.launch {
  height: auto;
  padding: 0.75rem 2.2rem;
  border: 0;
  border-radius: 2rem;
  background: var(--gold);
  color: #2a1560;
  font-size: 1.15rem;
  font-weight: 700;
}

.launch:hover { background: #ffe59b }

dialog { background: #1d1a4e; color: white }
dialog h2 { font: italic 2rem var(--font-heading) }
dialog ul { padding: 0; list-style: none }
dialog li { margin-block: 0.4rem }
dialog b { color: var(--gold) }

@media (max-width: 40rem) {
  .deck { inset: 0.5rem 0.5rem auto; grid-template-columns: auto 1fr }
}
