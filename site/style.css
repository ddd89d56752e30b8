@import "stet/look";

@palette { color: #9c3a2c; gray: warm }

:root {
  --font-heading: "Iowan Old Style", "Palatino Linotype", Palatino, Georgia, "Liberation Serif", serif;
  --radius: 6px;
  --baize: #26403a;
  --mount: #f7f0df;
  --ink: #382c24;
  --faded-ink: #6d5c4c;
  --brass: #e3c27d;
}

body { background: var(--baize) }

.desk {
  display: grid;
  grid-template: auto 1fr / minmax(0, 1fr) 20.5rem;
  gap: 0.75rem 1.5rem;
  align-items: start;
  max-width: 110rem;
  min-height: 100dvh;
  margin: auto;
  padding: 0.75rem 1.5rem 1.25rem;
  color: var(--ink);
  background: none;
}

.desk > header {
  grid-column: 1 / -1;
  display: flex;
  flex-wrap: wrap;
  align-items: center;
  gap: 0.5rem 1.5rem;
  color: var(--mount);
}

h1 { margin: 0; font-size: 1.6rem; font-weight: 500; font-style: italic; letter-spacing: 0 }

header [role="tablist"] { --foreground: var(--brass); border: 0; box-shadow: none }
header [role="tab"] { color: #cdd6c8 }
header [role="tab"]:is(:hover, [aria-selected="true"]) { color: var(--brass) }

main:not(:has(+ aside)) { grid-column: 1 / -1 }

[role="tabpanel"] { display: grid; grid-template-columns: minmax(0, 1fr); gap: 0.5rem; padding: 0 }

/* Where it can, the photograph leaves room in the window for its names. */
.one-photograph { width: min(100%, max(40rem, (100dvh - 19rem) * 16 / 9)); margin-inline: auto }

/* These controls lie straight on the baize, where the usual red wouldn't show. */
.desk > header, .timeline {
  --primary: var(--brass);
  --primary-foreground: #22302c;
  --ring: var(--brass);
}

.toolbar { display: flex; flex-wrap: wrap; gap: 0.25rem; margin-inline-start: auto }
.toolbar .primary { min-width: 11rem; margin-inline-start: 0.5rem }
.toolbar .ghost { color: var(--mount) }
.toolbar .ghost:is(:hover, [aria-expanded="true"]) { background: #ffffff22 }

.remarks {
  max-width: 60rem;
  margin: 0.6rem auto 0;
  color: #cdd6c8;
  font-family: var(--font-heading);
  font-style: italic;
  text-align: center;
  text-wrap: balance;
}

.panel {
  display: grid;
  grid-template-columns: minmax(0, 1fr);
  gap: 0.6rem;
  padding: 1rem 1.1rem 1.2rem;
  border-radius: 3px;
  background: var(--mount);
  box-shadow: 0 1px 2px #0006, 0 12px 32px #0005;
}

.panel :is(h2, h3) { font-family: var(--font-heading) }

.panel h2 { margin: 0; font-size: 1.3rem; font-weight: 500 }

.panel h3 {
  margin: 0.4rem 0 0;
  padding-top: 0.6rem;
  border-top: 1px solid #382c2426;
  font-size: 1.05rem;
  font-style: italic;
  font-weight: 500;
}

/* A pupil's card stays in the window as the page scrolls, and scrolls by itself if it's too tall. */
@media not (max-width: 60rem) {
  aside:has(.pupil) {
    position: sticky;
    top: 0.75rem;
    max-height: calc(100dvh - 2rem);
    overflow-y: auto;
    scrollbar-width: thin;
    border-radius: 3px;
    background: var(--mount);
    box-shadow: 0 1px 2px #0006, 0 12px 32px #0005;
  }
}

@media (max-width: 60rem) {
  .desk { grid-template: auto auto 1fr / minmax(0, 1fr); padding: 0.75rem }

  /* A pupil's card comes up from the bottom, so that it's in view when their face is picked. */
  .desk:has(.pupil) { padding-bottom: 48dvh }
  .panel.pupil {
    position: fixed;
    inset: auto 0 0;
    z-index: 2;
    max-height: 46dvh;
    overflow-y: auto;
    border-radius: 12px 12px 0 0;
    box-shadow: 0 -4px 24px #0008;
  }
}

/* Where the toolbar takes two rows, Reroll has the whole of the second. */
@media (max-width: 30rem) {
  .toolbar .primary { flex: 1; margin: 0 }
}

/* On a phone the zoom buttons would cover faces, and a pinch does the same job. */
@media (max-width: 40rem) {
  .one-photograph .zoomable button { display: none }
}

@page { size: landscape; margin: 10mm }

@media print {
  body { background: none }
  .desk { display: block; min-height: 0; padding: 0 }
  .desk > header, aside, .timeline, .remarks { display: none !important }
  [role="tabpanel"] { display: block }
  .one-photograph { width: auto }
}
