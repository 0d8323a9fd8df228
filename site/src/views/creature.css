.creature { --shade: color-mix(in oklab, currentColor 84%, black); fill: currentColor }
.spots { fill: var(--shade) }
.limbs { fill: none; stroke: var(--shade); stroke-linecap: round; stroke-linejoin: round }
.smile { fill: none; stroke: #10201f; stroke-width: 1.8; stroke-linecap: round }

/* The creature holds still unless it's in a pool that's playing. */
:global(.playing) .tail { animation: wag 0.28s ease-in-out -0.14s infinite alternate }
:global(.playing) .hind-leg { animation: kick 0.7s ease-in-out infinite }

@keyframes wag { from { transform: rotate(-13deg) } to { transform: rotate(13deg) } }
@keyframes kick { 30% { transform: rotate(32deg) } }
