.title {
  position: absolute;
  inset: 0;
  display: flex;
  flex-direction: column;
  justify-content: space-between;
  padding: clamp(1rem, 5vmin, 3.5rem);
  background: linear-gradient(rgb(16 14 56 / 0.6), transparent 42%);
  overflow: auto;
}

header, footer { display: grid; gap: 0.75rem }

h1 { margin: 0; font: italic clamp(2.4rem, 10vmin, 5rem)/1 var(--font-heading) }
h2 { margin: 0; font: italic 1.5rem var(--font-heading) }
p { margin: 0; max-width: 31rem; font-size: clamp(0.95rem, 2.6vmin, 1.2rem); line-height: 1.45 }
header p { text-shadow: 0 1px 8px rgb(16 14 56 / 0.6) }
b { color: var(--gold) }
small { color: var(--lilac) }

footer { align-self: end; justify-items: end; text-align: end }
.row { justify-content: center }
.row button:not(.launch) { border-radius: 2rem; background: var(--glass) }

@media (max-width: 40rem) {
  footer { align-self: center; justify-items: center; text-align: center; text-wrap: balance }
}
