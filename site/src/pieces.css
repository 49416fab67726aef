.person { display: flex; align-items: center; gap: 0.75rem }
.person small { display: block; color: var(--muted-foreground) }
.need { border-color: transparent; background: var(--weather-wash); color: var(--weather-text) }
