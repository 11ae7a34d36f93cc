.stage { display: block; width: 100%; background: var(--night); user-select: none }
.charted .land { opacity: 0 }

/* A finger that moves sideways reads the leads. */
.charted { touch-action: pan-y pinch-zoom }

/* The banks fade before the river moves, and come back once it has nearly settled. */
@media (prefers-reduced-motion: no-preference) {
  .land { transition: opacity 0.5s 0.8s }
  .charted .land { transition: opacity 0.3s }
}

/* The water only moves during the replay, so that an idle page draws no frames. */
.flowing { --flow: running }
