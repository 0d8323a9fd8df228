.caption { text-align: center }
.caption h2 { font-size: 1.45rem }
.caption small { margin-inline-start: 0.3rem; font: 400 0.9rem var(--font-sans); color: var(--muted-foreground) }
.outlook { color: var(--lotus) }

.stepper { display: flex; align-items: center; gap: 0.25rem }
.stepper input { flex: 1; min-width: 0 }
