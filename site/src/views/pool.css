.pool { display: block; width: 100%; overflow: visible; user-select: none }
.beat-line { stroke: #ffffff12 }
.bar-line { stroke: #ffffff38 }

.note { animation: surface 0.6s }
.note path { fill: var(--tint) }
.note.newest path { stroke: #fff; stroke-width: 2.5 }
.note text {
  fill: var(--ink);
  font-size: 13px;
  font-weight: 700;
  text-anchor: middle;
  dominant-baseline: central;
}

.coming { fill: none; stroke: var(--lotus); stroke-width: 2; stroke-linecap: round; animation: surface 1.2s }
.trail { stroke-dasharray: 0.1 5; stroke-width: 2.5 }
.leaving { stroke-width: 7 }
.arriving { stroke-dasharray: 4 5; fill: #ff9ec422 }

@keyframes surface { from { opacity: 0 } }
