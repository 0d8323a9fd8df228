.pool { display: block; width: 100%; overflow: visible; user-select: none }
.beat-line { stroke: #ffffff12 }
.bar-line { stroke: #ffffff38 }

.note { animation: surface 0.6s }
.note path { fill: var(--tint); transition: fill 0.4s }
.note.sounding path { fill: #fff; filter: drop-shadow(0 0 7px var(--tint)); transition-duration: 0.08s }
.note.newest path { stroke: #fff; stroke-width: 2.5 }
.note text {
  fill: var(--ink);
  font-size: 13px;
  font-weight: 700;
  text-anchor: middle;
  dominant-baseline: central;
}

/* A black key's name is wider than the shortest notes, so it brings its own background. */
.note text.black { font-size: 14px; stroke: var(--tint); stroke-width: 3; stroke-linejoin: round; paint-order: stroke; transition: stroke 0.4s }
.note.sounding text.black { stroke: #fff; transition-duration: 0.08s }

.coming { fill: none; stroke: var(--lotus); stroke-width: 2; stroke-linecap: round; animation: surface 1.2s }
.trail { stroke-dasharray: 0.1 5; stroke-width: 2.5 }
.leaving { stroke-width: 7 }
.arriving { stroke-dasharray: 4 5; fill: #ff9ec422 }

.playhead { stroke: #ffffff70; stroke-width: 1.5 }

.portrait { scale: 1.1; transition: scale 0.25s }
.portrait.singing { scale: 1.16; transition-duration: 0.08s }

.ripple, .splash { fill: none; stroke-width: 2; opacity: 0; transform-box: fill-box; transform-origin: center }
.ripple { stroke: var(--tint); animation: spread 1.3s ease-out }
.splash { stroke: #fff; stroke-width: 0.6; scale: 4; animation: spread 1.6s ease-out }

@keyframes spread { from { scale: 0.2; opacity: 0.8 } }
@keyframes surface { from { opacity: 0 } }
