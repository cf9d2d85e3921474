figure { margin: 0 }
svg { display: block; width: 100% }
figcaption { margin-top: 0.125rem; color: var(--muted-foreground); font-size: 0.8125rem }
figcaption strong { color: var(--foreground) }
.side-right figcaption { text-align: right }

.draft { fill: var(--paper) }
.threading { fill: var(--foreground); fill-opacity: 0.75; stroke: var(--paper); stroke-width: 0.14 }
.cut-weave, .cut-stripes { fill: #ee9a2e }
.cut-weave { fill-opacity: 0.65 }

.shadow { fill: #2b2620 }
.floats { fill: none; stroke-width: 0.92; stroke-linecap: round }
.shade { stroke: #00000018 }
.sheen { stroke: #ffffff2b; stroke-width: 0.4 }
