.changes { grid-area: changes; display: flex; flex-direction: column; gap: 0.5rem }

/* Beside the pool, the list takes its height from its neighbors, and scrolls. */
@media (min-width: 50rem) {
  .changes { contain: size }
}

/* The grids can be taller than the window, but the current stage has to stay in sight. */
@media (min-width: 76rem) {
  .changes { max-height: max(30rem, 100dvh - 6.4rem) }
}

header { display: flex; align-items: baseline; justify-content: space-between; padding: 0.3rem 0.3rem 0 }
.roughness, .hint { color: var(--muted-foreground); font-size: 0.8rem }
.roughness { text-decoration: underline dotted; text-underline-offset: 3px; cursor: help }
.hint { text-align: center; font-size: 0.75rem }

.orders { display: flex; flex-direction: row; gap: 0.35rem; margin: 0; padding: 0; border: 0 }
.orders button { flex: auto }

.stages { flex: 1; position: relative; overflow-y: auto; scrollbar-width: thin }
.stages :global(ul) { gap: 0 }
.stages :global(li) { gap: 0; padding: 0; border: 0; background: var(--card) }
.first-stage { display: flex; padding-inline-start: 2rem }

.stage { flex: 1; display: flex; align-items: center; gap: 0.5rem; width: 100%; padding: 0.25rem 0.35rem; border-radius: 0.6rem; text-align: start; white-space: normal; outline-offset: -2px }
.stage:hover { background: var(--muted) }
.stage[aria-current="step"] { background: var(--accent); box-shadow: inset 0 0 0 1px var(--frog) }
.what { flex: 1; display: grid; font-size: 0.85rem; line-height: 1.25 }
.what small { color: var(--muted-foreground); font-size: 0.75rem }

.count { flex: none; width: 1.4rem; border-radius: 50%; background: var(--border); font-size: 0.75rem; font-weight: 700; line-height: 1.4rem; text-align: center }
.reached .count { background: var(--frog); color: var(--ink) }
.first-stage .count { background: var(--tadpole) }
