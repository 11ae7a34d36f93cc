.stage { display: block; width: 100%; background: var(--night); user-select: none }
