.page { max-width: 110rem; margin-inline: auto; padding: 0.9rem 1.1rem }

.masthead { display: flex; flex-wrap: wrap; align-items: center; justify-content: space-between; gap: 0.5rem 1rem; margin-bottom: 0.9rem }
h1 { font-size: clamp(1.5rem, 4vw, 1.9rem) }
h1 span { color: var(--tint) }
h1 i { font-weight: 400 }

main { display: grid; gap: 1.1rem; grid-template: "pool" "editors" "changes" / minmax(0, 1fr) }

.poolside { grid-area: pool; display: flex; flex-direction: column; gap: 0.5rem }
.basin { width: min(100%, max(20rem, 100dvh - 19.3rem)); margin-inline: auto }

@media (min-width: 50rem) {
  main { grid-template: "pool changes" "editors editors" / minmax(0, 1fr) 21rem }
}

@media (min-width: 76rem) {
  main { grid-template: "editors pool changes" / minmax(0, 1fr) minmax(0, 1.1fr) minmax(19rem, 0.66fr) }
}
