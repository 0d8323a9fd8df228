.caption { text-align: center }
.caption h2 { font-size: 1.45rem }
.caption small { margin-inline-start: 0.3rem; font: 400 0.9rem var(--font-sans); color: var(--muted-foreground) }

/* There's always room for two lines, so that the controls don't jump between stages. */
.outlook { display: grid; align-items: center; min-height: 2.5em; margin-block: 0 -0.6rem; color: var(--lotus); line-height: 1.25; text-wrap: balance }

.stepper { display: flex; align-items: center; gap: 0.25rem }
.stepper input { flex: 1; min-width: 0 }

.transport { display: flex; flex-wrap: wrap; align-items: center; justify-content: center; gap: 0.5rem }
.transport button { min-height: 2.5rem; padding-inline: 0.9rem; border-radius: 2rem }
.play { min-width: 7.6rem; font-weight: 700 }
.linger[aria-pressed="true"] { background: var(--lotus); color: var(--ink) }
.tempo { display: flex; align-items: center; gap: 0.5rem; color: var(--muted-foreground); font-weight: 400 }
.tempo input { width: 5rem }
.tempo span { min-width: 3.7rem; white-space: nowrap }
