.thumbnail { flex: none; width: 3.6rem; height: 2rem; border-radius: 0.35rem; background: #0a1d1c }
.all { stroke: #8fb0a9 }
.gone { stroke: var(--lotus); stroke-width: 1.2 }
.come { stroke: var(--frog); stroke-width: 1.8 }
