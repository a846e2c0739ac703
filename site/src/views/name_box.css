label { display: flex; gap: 0.5rem; align-items: center; color: var(--faded-ink); white-space: nowrap }
input { width: 11rem; min-width: 6rem; padding-inline: 0.9rem; border-radius: 2rem }
