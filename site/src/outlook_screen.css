.undecided { display: grid; grid-template-columns: 2.6fr 1fr 1fr; gap: 1rem }
.advice { display: grid; gap: 0.5rem; align-content: center; padding-inline-end: 1rem }
.advice h2 { font-size: clamp(1.5rem, 5vw, 2rem); line-height: 1.15; text-wrap: balance }
.eyebrow { color: var(--muted-foreground); font-size: 0.75rem; font-weight: 700; letter-spacing: 0.08em; text-transform: uppercase }
.point { display: flex; gap: 0.5rem }
.point :global(svg) { flex: none; margin-top: 0.2em; color: var(--muted-foreground) }
section { grid-template-columns: minmax(0, 1fr) }
section > header { display: flex; flex-wrap: wrap; align-items: baseline; justify-content: space-between; gap: 0.5rem }
.empty .row { margin-top: 0.75rem }

@media (max-width: 56rem) {
  .undecided { grid-template-columns: 1fr 1fr }
  .advice { grid-column: 1 / -1 }
}
