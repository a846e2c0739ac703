.chart {
  position: absolute;
  inset: 0;
  max-width: none;
  overflow: auto;
  background: var(--paper);
  color: var(--ink);
}

.sheet {
  display: grid;
  gap: 1.1rem;
  max-width: 76rem;
  margin: auto;
  padding: clamp(1rem, 3vw, 2rem);
}

header {
  display: flex;
  flex-wrap: wrap;
  gap: 0.5rem 1rem;
  align-items: center;
  justify-content: space-between;
}

h1 { margin: 0; font: italic clamp(2.2rem, 6vw, 3.4rem)/1.1 var(--font-heading); outline: none }
h2 { margin: 0; font: 1.3rem var(--font-heading) }
p { margin: 0 }
hgroup { flex: 1 1 20rem }
hgroup p { color: var(--faded-ink); font-size: 1.05rem }
hgroup .verdict { color: var(--violet); font: 1.4rem/1.4 var(--font-heading) }
header button { border-radius: 2rem }
header > .row { column-gap: 0.9rem }
form { display: flex; flex-wrap: wrap; gap: 0.5rem; align-items: center }

/* Toasts rise from the foot of the window, so this keeps to its top while the buttons are in sight. */
.alert { position: sticky; top: 0; flex-basis: 100%; padding-block: 0.4rem }

.totals {
  display: flex;
  flex-wrap: wrap;
  gap: 0.5rem clamp(1.2rem, 4vw, 3rem);
  margin: 0;
  padding-block: 0.7rem;
  border-block: 1px solid var(--rule);
}

.totals dt { color: var(--faded-ink); font-size: 0.8rem }
.totals dd { margin: 0; font: 1.5rem var(--font-heading) }

.best { margin-inline-start: auto; color: var(--violet) }

.panels {
  display: grid;
  grid-template-columns: minmax(0, 1fr) 19rem;
  gap: 1.5rem 2rem;
  align-items: start;
}

.picture { display: block; overflow: hidden; border-radius: 0.4rem; background: #fffdf7 }

.inspector {
  --portrait-line: 1.5px;
  position: sticky;
  top: 1rem;
  grid-area: 1 / 2 / span 2;
  display: grid;
  gap: 0.7rem;
  background: var(--paper);
}

.inspector .picture { aspect-ratio: 5 / 4; border: 1px solid var(--rule) }
.caption { display: grid; gap: 0.15rem }
.where { color: var(--faded-ink); font-size: 0.85rem }
.what { min-height: 3em; line-height: 1.5 }
.inspector input { width: 100% }

.gallery { grid-column: 1 }

.gallery ol {
  display: grid;
  grid-template-columns: repeat(auto-fill, minmax(4.9rem, 1fr));
  gap: 0.5rem;
  margin: 0.7rem 0 0;
  padding: 0;
  list-style: none;
}

.gallery li { margin: 0 }
.gallery button { display: block; width: 100%; text-align: center; cursor: pointer }
.gallery .picture { aspect-ratio: 5 / 4; outline: 1px solid var(--rule) }
.gallery small { color: var(--faded-ink); font-size: 0.72rem }
.gallery button:hover .picture { outline-color: var(--violet) }
.gallery [aria-pressed="true"] .picture { outline: 3px solid var(--violet) }

.key { display: flex; gap: 1rem; color: var(--faded-ink); font-size: 0.8rem }

.key span::before {
  content: "";
  display: inline-block;
  width: 0.8em;
  height: 0.8em;
  margin-inline-end: 0.35em;
  border-radius: 50%;
  vertical-align: -0.05em;
}

.key-new::before { background: var(--gold); outline: 1px solid var(--bubble-outline) }
.key-popped::before { background: var(--coral) }
.key-adrift::before { outline: 1px dashed var(--adrift-outline) }

@media (max-width: 52rem) {
  .panels { display: flex; flex-direction: column; gap: 0.7rem; align-items: stretch }

  .inspector {
    top: 0;
    z-index: 1;
    grid-template-columns: 8.5rem 1fr;
    align-items: center;
    padding-block: 0.5rem;
    box-shadow: -4px 0 var(--paper), 4px 0 var(--paper);
  }

  .totals { display: grid; grid-template-columns: repeat(3, 1fr); gap: 0.5rem }
  .best { margin: 0 }
  .what { font-size: 0.85rem }
}
