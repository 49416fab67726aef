.plan-totals { display: grid; grid-template-columns: 1fr 1fr; gap: 1rem }

.plan-totals > div {
  display: flex;
  flex-wrap: wrap;
  align-items: baseline;
  gap: 0 0.75rem;
  padding: 0.75rem 1rem;
  border-radius: var(--radius);
  background: var(--weather-wash);
}

dt { display: flex; align-items: center; gap: 0.4rem; width: 100%; color: var(--weather-text); font-weight: 600 }
.total { font-size: 1.5rem; font-weight: 700 }
small { display: block; color: var(--muted-foreground) }
.row-buttons { display: flex; justify-content: end }
