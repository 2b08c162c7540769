.curve { display: block; width: 100%; height: var(--curve-height, 7rem) }
svg { overflow: visible }
line, polyline { vector-effect: non-scaling-stroke }

.line { fill: none; stroke: var(--found); stroke-width: 2.5; stroke-linejoin: round; stroke-linecap: round }
.area { fill: var(--found); opacity: 0.16 }
.gap { fill: var(--unseen-fill) }
.ceiling { stroke: var(--unseen); stroke-width: 1.5; stroke-dasharray: 5 4 }
.ground { stroke: var(--border) }

.legend { display: flex; flex-wrap: wrap; gap: 0.25rem 1.25rem; color: var(--muted-foreground); font-size: 0.85rem }
.legend i { display: inline-block; width: 1.25rem; margin-inline-end: 0.4rem; vertical-align: middle }
.solid { border-top: 3px solid var(--found) }
.dashed { border-top: 2px dashed var(--unseen) }

figure { margin: 0; padding: 1rem 0.75rem 0 2.25rem; --curve-height: 17rem }
figcaption { margin-top: 1.75rem; color: var(--muted-foreground); font-size: 0.85rem; text-align: center }
circle { fill: var(--found); stroke: transparent; stroke-width: 14; cursor: pointer }
circle:hover { stroke: color-mix(in srgb, var(--found) 25%, transparent) }
text { fill: var(--muted-foreground); font-size: 0.8rem }
.x { text-anchor: middle }
.y { text-anchor: end; dominant-baseline: middle }
.grid { stroke: var(--foreground); opacity: 0.08 }
