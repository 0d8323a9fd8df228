.pitch-row rect { fill: #163231 }
.pitch-row text { fill: var(--muted-foreground); font-size: 11px; text-anchor: end }
.black rect { fill: #0c1c1b }
.tonic rect { fill: #1d403e }
.tonic text { fill: var(--foreground); font-weight: 700 }

.rule { stroke: #10242366 }
.beat { stroke: #0d1e1d }
.bar { stroke: #4a736d }
.unplayed { fill: #0a171688 }

.body { fill: var(--tint) }
.letter { fill: var(--ink); font-size: 11px; font-weight: 700 }
.handle { fill: transparent; cursor: grab }
.grip { cursor: ew-resize }
