.editors { grid-area: editors; display: grid; grid-template-columns: repeat(auto-fit, minmax(min(100%, 26rem), 1fr)); gap: 0.8rem; align-content: start }
.black-keys { grid-column: 1 / -1; display: flex; align-items: center; gap: 0.8rem; padding-inline-start: 0.4rem }
.black-keys [role="group"] { outline: none }
.hint { grid-column: 1 / -1; padding-inline: 0.4rem; color: var(--muted-foreground); font-size: 0.85rem }
.hint b { color: var(--both) }

header { display: flex; flex-wrap: wrap; align-items: center; gap: 0.4rem; margin-bottom: 0.5rem }
h2 { margin: 0 auto 0 0; color: var(--tint) }
.mascot { width: 2.3rem; rotate: 30deg }
.scroller { overflow-x: auto; padding: 3px }
.tools { display: flex; align-items: center; gap: 0.3rem }
.swipe { display: none }

@media (max-width: 34rem) {
  .tools { display: grid; grid-template-columns: 1fr auto auto; width: 100% }
  .swipe { display: inline }
}
