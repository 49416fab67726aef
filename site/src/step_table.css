.step { display: flex; flex-wrap: wrap; align-items: center; gap: 0 1rem }
.when { flex: 0 1 19rem }

b {
  display: inline-block;
  min-width: 1.4rem;
  margin-inline-end: 0.35rem;
  border-radius: 1rem;
  background: var(--secondary);
  font-size: 0.75rem;
  line-height: 1.4rem;
  text-align: center;
}

.stake { display: flex; align-items: center; gap: 0.4rem; margin-block: 0.3rem; font-weight: 400 }
.stake :global(svg) { flex: none; color: var(--weather) }
