.title {
  position: absolute;
  inset: 0;
  display: grid;
  grid-template:
    "header header" 1fr
    "seas footer" auto
    / 1fr auto;
  column-gap: 1rem;
  padding: clamp(1rem, 5vmin, 3.5rem);
  background: linear-gradient(rgb(16 14 56 / 0.6), transparent 42%);
  overflow: auto;
}

header, footer { display: grid; gap: 0.75rem }
header { grid-area: header; align-self: start; margin-bottom: 0.75rem }

h1 { margin: 0; font: italic clamp(2.4rem, 10vmin, 5rem)/1 var(--font-heading) }
h2 { margin: 0; font: italic 1.5rem var(--font-heading) }
p { margin: 0; max-width: 31rem; font-size: clamp(0.95rem, 2.6vmin, 1.2rem); line-height: 1.45 }
header p { text-shadow: 0 1px 8px rgb(16 14 56 / 0.6) }
b { color: var(--gold); white-space: nowrap }
small { color: var(--lilac) }

footer { grid-area: footer; align-self: end; justify-items: end; text-align: end }
.challenge { padding: 0.4rem 0.9rem; border: 1px solid var(--rival); border-radius: 0.9rem; background: var(--glass) }
.challenge :global(bdi) { max-width: 100%; white-space: pre-wrap; overflow-wrap: anywhere }
.row { justify-content: center }
button:not(.launch) { border-radius: 2rem; background: var(--glass) }

.seas { grid-area: seas; align-self: end; max-width: 19rem }
h3 { margin: 0 0 0.4rem; color: var(--lilac); font-size: 0.9rem }

.seas ol {
  display: grid;
  grid-template-columns: repeat(auto-fill, minmax(8.6rem, 1fr));
  gap: 0.35rem;
  margin: 0;
  padding: 0;
  list-style: none;
}

.seas li { margin: 0 }
.seas button { width: 100%; justify-content: space-between; padding-inline: 0.6rem; font-size: 0.8rem }
.seas [aria-pressed="true"] { box-shadow: inset 0 0 0 2px var(--gold) }

/* In a small window the seas or a challenge push the words over the bright horizon, so the scene is dimmed. */
@media (max-width: 40rem), (max-height: 36rem) {
  .title:has(.seas, .challenge) { background: rgb(16 14 56 / 0.6) }
}

/* The seas go last, so that Set sail is in sight and they're a scroll away. */
@media (max-width: 40rem) {
  .title { grid-template: "header" 1fr "footer" auto "seas" auto / minmax(0, 1fr) }
  footer { justify-items: center; text-align: center; text-wrap: balance }
  .seas { max-width: none; margin-top: 0.75rem }
}
