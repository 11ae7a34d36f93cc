text { fill: #a9c2c8; font-size: 16px; dominant-baseline: central }
.level { --paint: #a9c2c8 }

.side { fill: var(--paint); opacity: 0.07 }
.legend { fill: var(--paint); font-size: 19px; font-weight: 700 }
.rule { stroke: var(--mist); stroke-opacity: 0.08 }
.zero { stroke-opacity: 0.5 }
.note { text-anchor: end }
.gate-number { text-anchor: middle }

.trace { fill: none; stroke: var(--mist); stroke-width: 2; stroke-linecap: round }
.guess { stroke-dasharray: 1 8 }
.buoy circle { fill: var(--paint); stroke: var(--night); stroke-width: 2 }
.bar rect { fill: var(--paint); opacity: 0.85 }
.cut { stroke: var(--night); stroke-width: 5 }

.lead, .gain {
  fill: var(--paint);
  stroke: var(--night);
  stroke-width: 4;
  stroke-linejoin: round;
  paint-order: stroke;
  font-weight: 700;
  text-anchor: middle;
}

.reader { padding: 0.5rem 0.9rem 0; text-align: center; overflow-wrap: anywhere }
.reader input { width: 100%; max-width: 30rem }
.reader strong { color: var(--paint); font-size: 1.1rem }

@media (prefers-reduced-motion: no-preference) {
  .grid, .leads, .gains { animation: appear 0.5s 0.6s backwards }
}

@keyframes appear { from { opacity: 0 } }
