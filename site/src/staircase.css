.drawing { padding-top: 3.3rem; font-size: 0.75rem }
.plot { position: relative; height: clamp(13rem, 30vw, 18rem) }
.plot > *, .plot span { position: absolute; white-space: nowrap }

svg { inset: 0; width: 100%; height: 100%; overflow: visible }
.at-stake { fill: var(--shade) }
.line { fill: none; stroke: var(--weather); stroke-width: 2.5; stroke-linejoin: round; vector-effect: non-scaling-stroke }

/* The dry line is wider, so that it still shows where the wet one runs over it. */
.line.dry { stroke-width: 5 }

.gone { inset: 0 auto 0 0; background: repeating-linear-gradient(135deg, var(--border) 0 1px, transparent 1px 8px) }
.grid-line { inset-inline: 0; border-top: 1px solid var(--border) }
.limit { inset-inline: 0; border-top: 1px dashed var(--destructive) }

/* The rest of the drawing scrolls behind the amounts, and the markers' labels pass above them. */
.plot > .scale { position: sticky; left: 0; z-index: 2; height: 100% }

.scale::before {
  content: "";
  position: absolute;
  inset: -0.6rem 0.3rem 0 0;
  background: var(--card);
  box-shadow: 0 6rem var(--card); /* This covers the days, without making the drawing taller. */
}

.level { position: absolute; right: 0.5rem }
.level span { right: 0; translate: 0 -50%; color: var(--muted-foreground) }

.marker { bottom: 0 }
.marker span { bottom: 100%; padding: 0 0.5rem; border-radius: 1rem; font-weight: 600 }
.now { top: -0.6rem; border-left: 2px solid var(--foreground) }
.now span { translate: -50%; background: var(--foreground); color: var(--background) }
.opening { top: -2rem; border-left: 2px dotted var(--success) }
.opening span { right: -0.4rem; background: var(--success-soft); color: var(--success) }

.dot {
  display: grid;
  place-content: center;
  width: 1.4rem;
  height: 1.4rem;
  border: 2px solid var(--card);
  border-radius: 50%;
  translate: -50% -50%;
  background: var(--weather-text);
  color: var(--background);
  font-size: 0.65rem;
  font-weight: 700;
  cursor: default;
}

.dot:hover { z-index: 1; scale: 1.2 }

@media (max-width: 40rem) { .dot { width: 1.05rem; height: 1.05rem; border-width: 1px } }

.days { display: grid; grid-auto-columns: minmax(0, 1fr); grid-auto-flow: column; color: var(--muted-foreground) }
.day { padding-top: 0.5rem; border-left: 1px solid var(--border); font-size: 0.7rem; line-height: 1.25; text-align: center }
.day b { display: block; color: var(--foreground); font-size: 0.85rem }
.fold { background: var(--secondary); font-style: italic }
.fold b { color: inherit; font: inherit }

.legend { display: flex; flex-wrap: wrap; gap: 0.25rem 1.25rem; padding: 0; font-size: 0.85rem; list-style: none }
.legend li { display: flex; align-items: center; gap: 0.4rem; margin: 0 }
.legend li::before { content: ""; width: 1.25rem; height: 3px; background: var(--weather) }
.legend .dry::before { height: 5px }
.legend .shaded::before { height: 0.8rem; background: var(--shade) }
.legend .dashed::before { height: 0; border-top: 1px dashed var(--destructive) }
.legend .dashed span { color: var(--destructive); font-weight: 600 }
