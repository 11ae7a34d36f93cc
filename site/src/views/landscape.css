path { stroke-linejoin: round; stroke-linecap: round }

.ground { fill: #0e2622 }
.meadow { fill: none; stroke: #14332b }
.tree.shade-0 { fill: #17402f }
.tree.shade-1 { fill: #1c4a38 }
.tree.shade-2 { fill: #14392f }
.shadow { fill: #04120f; opacity: 0.45 }
.moonlight { fill: #b8f0c8; opacity: 0.06 }

.rock { stroke: #1b2c2e; stroke-width: 1.5 }
.rock.shade-0 { fill: #566869 }
.rock.shade-1 { fill: #465859 }
.rock.shade-2 { fill: #6a7b79 }

.shore { fill: none; stroke: #33483f }
.shallows { fill: none; stroke: #1f8497 }
.deep { fill: none; stroke: #08405e; stroke-opacity: 0.33 }

/* Each pattern of dashes adds up to 300, so the animation loops without a jump. */
.current { fill: none; stroke: #bdf1fa; stroke-opacity: 0.2; stroke-width: 1.5 }
.current-0 { stroke-dasharray: 26 90 8 176 }
.current-1 { stroke-dasharray: 6 50 34 130 12 68; --lap: 6s }
.current-2 { stroke-dasharray: 14 170 40 76; --lap: 7s }

@media (prefers-reduced-motion: no-preference) {
  .current { animation: flow var(--lap, 9s) linear infinite var(--flow, paused) }
}

@keyframes flow { to { stroke-dashoffset: -300 } }

.wire { stroke: var(--mist); stroke-opacity: 0.4 }
.pole { fill: #2fbf71; stroke: white; stroke-width: 2 }
.checkers { stroke: white; stroke-width: 4; stroke-dasharray: 4 }

.board rect { fill: #dfe9e2 }
.banner rect { fill: var(--night); stroke: #dfe9e2 }
.board text { fill: var(--night); font-size: 14px; font-weight: 700; text-anchor: middle; dominant-baseline: central }
.banner text { fill: var(--mist) }

/* An untimed gate is hollow. */
.untimed .wire { stroke-dasharray: 2 5 }
.untimed .pole { fill: var(--night); stroke: #2fbf71 }
.board.untimed rect { fill: var(--night); fill-opacity: 0.6; stroke: #a9c2c8; stroke-dasharray: 3 }
.board.untimed text { fill: #a9c2c8; font-weight: 400 }
