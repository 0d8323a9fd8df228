.grid { display: block; width: 100%; overflow: visible; cursor: crosshair; user-select: none; border-radius: 4px; outline-offset: 1px }
.other { fill: none; stroke: #ffffff38; stroke-dasharray: 2 2 }
.cursor { fill: none; stroke-width: 2; scroll-margin: 1rem 3rem }
.grid:focus .cursor { stroke: #fff }

/* On a phone the grid scrolls sideways, so that its cells stay big enough for a finger. */
@media (max-width: 34rem) {
  .grid { width: 44rem; max-width: none }
}
