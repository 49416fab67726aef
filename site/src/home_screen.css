.fair-cards { display: grid; grid-template-columns: repeat(auto-fill, minmax(min(20rem, 100%), 1fr)); gap: 1rem }
.fair-card { display: grid; gap: 0.5rem; align-content: start; color: inherit; text-decoration: none }
.fair-card:hover { border-color: var(--primary) }
.fair-card h2 { font-size: 1.35rem }

.headline {
  display: flex;
  align-items: center;
  gap: 0.5rem;
  padding: 0.6rem 0.75rem;
  border-radius: var(--radius);
  background: var(--weather-wash);
  color: var(--weather-text);
  font-weight: 600;
}
