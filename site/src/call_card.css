.call-card {
  display: grid;
  grid-template-rows: auto auto 1fr;
  gap: 0.15rem;
  padding: 1rem;
  border-radius: var(--radius);
  background: var(--weather-wash);
}

.call-card:not(:has(> button)) { grid-template-rows: 1fr auto auto }
h3 { align-self: start; display: flex; align-items: center; gap: 0.4rem; color: var(--weather-text); font: 600 0.95rem var(--font-sans) }
.price { font-size: clamp(1.5rem, 5vw, 2rem); font-weight: 700; line-height: 1.2 }
.reason { color: var(--muted-foreground); font-size: 0.85rem }
.call-card > button { margin-top: 0.6rem; border-color: transparent; background: var(--weather-text); color: var(--background) }
.call-card > button:hover { filter: brightness(1.12) }

.bill { display: grid; grid-template-columns: 1fr; gap: 0 }
.bill > div { display: flex; align-items: baseline; justify-content: space-between; gap: 1rem; padding: 0.35rem 0 }
.bill dt { color: inherit; font: inherit }
.bill dd { font-variant-numeric: tabular-nums; white-space: nowrap }
.bill .sum { font-size: 1.1rem; font-weight: 700 }
.bill div + .sum { margin-top: 0.25rem; border-top: 2px solid var(--foreground) }
