.changes { --leave-out-width: 2.75rem; grid-area: changes; display: flex; flex-direction: column; gap: 0.5rem }

/* Beside the pool, the list takes its height from its neighbors, and scrolls. */
@media (min-width: 50rem) {
  .changes { --leave-out-width: 1.6rem; contain: size }
  .stage :global(.thumbnail) { width: 2.8rem }
}

/* The grids can be taller than the window, but the current stage has to stay in sight. */
@media (min-width: 76rem) {
  .changes { max-height: max(30rem, 100dvh - 6.4rem) }
}

header { display: flex; align-items: baseline; justify-content: space-between; padding: 0.3rem 0.3rem 0 }
.roughness, .hint { color: var(--muted-foreground); font-size: 0.8rem }
.roughness { text-decoration: underline dotted; text-underline-offset: 3px; cursor: help }
.hint { text-align: center; font-size: 0.75rem }

.orders { display: flex; flex-direction: row; gap: 0.35rem; margin: 0; padding: 0; border: 0 }
.orders button { flex: auto }

/* The list reaches into the panel's padding, so that the × takes no room from the words. */
.stages { flex: 1; position: relative; margin-inline: -0.45rem -0.4rem; overflow-y: auto; scrollbar-width: thin }
.stages :global(ul) { gap: 0 }
.stages :global(li) { gap: 0; padding: 0; border: 0; background: var(--card) }
.first-stage { display: flex; padding-inline: 2rem var(--leave-out-width) }

.stage { flex: 1; display: flex; align-items: center; gap: 0.5rem; width: 100%; padding: 0.25rem 0.35rem; border-radius: 0.6rem; text-align: start; white-space: normal; outline-offset: -2px }
.stage:hover { background: var(--muted) }
.stage[aria-current="step"] { background: var(--accent); box-shadow: inset 0 0 0 1px var(--frog) }
.what { flex: 1; display: grid; font-size: 0.85rem; line-height: 1.25 }
.what small { color: var(--muted-foreground); font-size: 0.75rem }

.leave-out { flex: none; align-self: stretch; display: grid; place-items: center; width: var(--leave-out-width); min-height: var(--leave-out-width); border-radius: 0.6rem; color: var(--muted-foreground); outline-offset: -2px }
.leave-out:hover { background: var(--muted); color: var(--lotus) }

.count { flex: none; width: 1.4rem; border-radius: 50%; background: var(--border); font-size: 0.75rem; font-weight: 700; line-height: 1.4rem; text-align: center }
.reached .count { background: var(--frog); color: var(--ink) }
.first-stage .count { background: var(--tadpole) }
