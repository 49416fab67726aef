.person { display: flex; align-items: center; gap: 0.75rem }
.person small { display: block; white-space: normal; color: var(--muted-foreground) }
.need { border-color: transparent; background: var(--weather-wash); color: var(--weather-text) }

.call-banner {
  display: flex;
  align-items: center;
  gap: 1.25rem;
  padding: 1.25rem;
  border: 1px solid var(--weather);
  border-radius: var(--radius);
  background: var(--weather-wash);
}

.call-banner > :global(svg) { flex: none; width: 3rem; height: 3rem; color: var(--weather) }
.call-banner h2 { color: var(--weather-text); font-size: 1.6rem }
.message { margin-top: 0.4rem; font-style: italic; white-space: pre-line }
