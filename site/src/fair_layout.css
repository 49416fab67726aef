.fair-head {
  border-bottom: 1px solid var(--border);
  background: linear-gradient(100deg, var(--dry-wash), var(--card) 50%, var(--wet-wash));
}

.fair-head > div { max-width: 72rem; margin-inline: auto; padding: 1.25rem var(--gutter) 0 }
h1 { font-size: 1.9rem }
nav { display: flex; gap: 1.5rem; margin-top: 0.75rem }

nav a {
  position: relative;
  display: flex;
  align-items: center;
  gap: 0.4rem;
  padding: 0.6rem 0;
  border-bottom: 3px solid transparent;
  color: var(--muted-foreground);
  font-weight: 600;
  text-decoration: none;
  white-space: nowrap;
}

nav a:hover { color: var(--foreground) }
nav a[aria-current] { border-color: var(--primary); color: var(--foreground) }

.count {
  min-width: 1.25rem;
  padding: 0 0.3rem;
  border-radius: 1rem;
  background: var(--primary);
  color: var(--primary-foreground);
  font-size: 0.75rem;
  line-height: 1.25rem;
  text-align: center;
}

@media (max-width: 40rem) {
  .count { position: absolute; top: 0.1rem; right: -0.6rem }
  h1 { font-size: 1.5rem }
  nav { justify-content: space-between; gap: 0.25rem }
  nav a { flex-direction: column; gap: 0.1rem; font-size: 0.8rem }
  nav a :global(svg) { width: 1.25rem; height: 1.25rem }
}
