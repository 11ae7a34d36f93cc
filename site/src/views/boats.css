path { stroke-linecap: round; stroke-linejoin: round }
text { font-weight: 700; text-anchor: middle; dominant-baseline: central }

.hull, .helmet { fill: var(--paint); stroke: var(--night); stroke-width: 1.3 }
.wake { fill: white; opacity: 0.16 }
.shaft { stroke: var(--night); stroke-width: 2 }
.blades { stroke: white; stroke-width: 4 }
.digits { fill: var(--night); font-size: 12px }

.ghostly .hull { fill-opacity: 0.55; stroke: var(--mist); stroke-opacity: 0.22; stroke-width: 9 }
.ghostly .shaft { stroke: var(--mist) }
.sheet { fill: white }
.eyes { stroke: var(--night); stroke-width: 2.4 }

.pool { fill: #052c44; opacity: 0.85 }
.swirl { fill: none; stroke: #bdf1fa; stroke-opacity: 0.6; stroke-width: 2 }
.countdown { fill: none; stroke: var(--paint); stroke-width: 3.5 }
.cost { fill: var(--paint); stroke: var(--night); stroke-width: 5; stroke-linejoin: round; paint-order: stroke; font-size: 21px }

.seam { fill: none; stroke: var(--paint); stroke-width: 3; stroke-dasharray: 7 8; opacity: 0.85 }
