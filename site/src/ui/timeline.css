.timeline { display: flex; align-items: center; gap: 0.9rem; color: var(--mount) }

.timeline > button { flex: none; border-radius: 50% }

output {
  flex: none;
  width: 4.2rem;
  font-family: var(--font-heading);
  font-size: 1.9rem;
  line-height: 1;
  white-space: nowrap;
}

small { color: inherit; font-size: 0.95rem; font-style: italic }

.years { flex: 1; min-width: 0 }

input { display: block; width: 100%; margin: 0 }

/* The margin is half of the slider's thumb, so that each stop is under its own age. */
.stops { position: relative; height: 1.5rem; margin: 0 8px }

.stops button {
  position: absolute;
  width: 1.6rem;
  height: 1.5rem;
  translate: -50%;
  color: #cdd6c8;
  font-size: 0.82rem;
  text-align: center;
}

.stops button:hover, .stops button[aria-pressed="true"] {
  color: var(--brass);
  font-weight: 700;
  background: none;
}

@media (max-width: 36rem) {
  .timeline { flex-wrap: wrap; gap: 0.25rem 0.9rem }
  .years { flex-basis: 100% }
}
