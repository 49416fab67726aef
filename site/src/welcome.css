.welcome { display: grid; gap: 0.75rem; width: 100%; max-width: 24rem; margin: 3rem auto 1.5rem }
h1 { font-size: 2.5rem }
p { font-size: 1.05rem }

.picture { position: relative }
.picture > svg { display: block; width: 100%; height: auto }
.picture span { position: absolute; top: 0; color: var(--weather) }
.picture span.wet { left: 3.5rem }
.picture span :global(svg) { width: 2.75rem; height: 2.75rem }

path { fill: none; stroke: var(--weather); stroke-width: 2; stroke-linejoin: round }
path.dry { stroke-width: 3.5 }
path.shade { fill: var(--shade); stroke: none }
