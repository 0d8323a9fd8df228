.pitch-row rect { fill: #163231 }
.pitch-row text { fill: var(--muted-foreground); font-size: 11px; text-anchor: end }
.black rect { fill: #0e2120 }
.tonic rect { fill: #1d403e }
.tonic text { fill: var(--foreground); font-weight: 700 }

.rule { stroke: #10242366 }
.beat { stroke: #0d1e1d }

/* Dark lines wouldn't show on the black rows. */
.with-black-keys.rule { stroke: #ffffff0a }
.with-black-keys.beat { stroke: #ffffff1c }

.rule.bar { stroke: #4a736d }
.unplayed { fill: #0a171688 }

.body { fill: var(--tint) }
.letter { fill: var(--ink); font-size: 11px; font-weight: 700 }
.sign { font-size: 12px; text-anchor: middle }
.handle { fill: transparent; cursor: grab }
.grip { cursor: ew-resize }
