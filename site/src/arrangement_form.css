.needs { display: grid; grid-template-columns: repeat(3, 1fr); gap: 0.5rem; padding: 0; border: 0 }

.needs label {
  position: relative;
  display: flex;
  flex-direction: column;
  align-items: center;
  gap: 0.25rem;
  padding: 0.6rem 0.25rem;
  border: 1px solid var(--input);
  border-radius: var(--radius);
  cursor: pointer;
}

/* The radio button covers its tile, which shows its state. */
.needs input { position: absolute; inset: 0; width: 100%; height: 100%; margin: 0; opacity: 0; cursor: inherit }
.needs label :global(svg) { width: 1.4rem; height: 1.4rem; color: var(--weather) }
.needs label:has(:checked) { border-color: var(--weather); background: var(--weather-wash); box-shadow: 0 0 0 1px var(--weather) }
.needs label:has(:focus-visible) { outline: 2px solid var(--ring); outline-offset: 2px }
