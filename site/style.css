@import "stet/look";

@palette { color: #9c3a2c; gray: warm }

:root {
  --font-heading: "Iowan Old Style", "Palatino Linotype", Palatino, Georgia, "Liberation Serif", serif;
  --radius: 6px;
  --baize: #26403a;
  --mount: #f7f0df;
  --ink: #382c24;
  --faded-ink: #6d5c4c;
  --brass: #e3c27d;
}

body { background: var(--baize) }

.desk {
  display: grid;
  grid-template: auto 1fr / minmax(0, 1fr) 20.5rem;
  gap: 0.75rem 1.5rem;
  align-items: start;
  max-width: 110rem;
  min-height: 100dvh;
  margin: auto;
  padding: 0.75rem 1.5rem 1.25rem;
  color: var(--ink);
  background: none;
}

.desk > header {
  grid-column: 1 / -1;
  display: flex;
  flex-wrap: wrap;
  align-items: center;
  gap: 0.5rem 1.5rem;
  color: var(--mount);
}

h1 { margin: 0; font-size: 1.6rem; font-weight: 500; font-style: italic; letter-spacing: 0 }

main { display: grid; gap: 0.5rem; min-width: 0; grid-template-columns: minmax(0, 1fr) }

@media (max-width: 60rem) {
  .desk { grid-template: auto auto 1fr / minmax(0, 1fr); padding: 0.75rem }
}
