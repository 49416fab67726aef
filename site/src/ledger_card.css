.totals { display: grid; grid-template-columns: minmax(0, 1fr); gap: 0.5rem }

.totals > div {
  display: flex;
  flex-wrap: wrap;
  align-items: baseline;
  justify-content: space-between;
  gap: 0 1rem;
  padding: 0.6rem 1rem;
  border-radius: var(--radius);
  background: var(--muted);
}

dt { color: inherit; font: inherit; font-weight: 600 }
.figure { font-size: 1.5rem; font-weight: 700 }
.over { color: var(--destructive) }
.remark { width: 100%; font-size: 0.875rem }

.part, li { display: flex; align-items: baseline; justify-content: space-between; gap: 1rem; margin: 0; padding: 0.35rem 0 }
.part { max-width: none; font-weight: 600 }
.outcome { margin-top: 0.25rem; border-top: 2px solid var(--foreground); font-size: 1.1rem; font-weight: 700 }
.amount { font-variant-numeric: tabular-nums; white-space: nowrap }
ul { margin: 0 0 0.5rem; padding-inline-start: 0.75rem; border-inline-start: 2px solid var(--border) }
li { overflow-wrap: anywhere }
li small { display: block }
li small, li .amount { color: var(--muted-foreground) }
