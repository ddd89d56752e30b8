.back {
  grid-area: 1 / 1;
  justify-self: start;
  display: inline-flex;
  align-items: center;
  gap: 0.3rem;
  font-size: 0.88rem;
  text-decoration: none;
}

.name { font-family: var(--font-heading); font-size: 1.3rem }

p { margin: 0; font-size: 0.88rem }

/* This goes as she leaves the field. In a row of its own, it would move the button she was pressing. */
.unsaved { grid-area: 1 / 1; place-self: center end; color: var(--primary); font-size: 0.8rem }

.choices { display: grid; grid-template-columns: 1fr 1fr; gap: 0.5rem }
.choices button:not(.primary) { background: #e9dcbd }

.life { display: grid; grid-template-columns: repeat(3, 1fr); gap: 0.35rem }
.life button { position: relative; overflow: hidden; border-radius: 4px }
.life button[aria-pressed="true"] { box-shadow: 0 0 0 2.5px var(--primary) }

.life span {
  position: absolute;
  inset: 0.1rem 0.35rem auto auto;
  color: var(--ink);
  font-family: var(--font-heading);
  font-size: 0.85rem;
}

@media (max-width: 60rem) {
  .life { grid-template-columns: repeat(auto-fit, minmax(3.8rem, 1fr)) }
}

dl {
  display: grid;
  grid-template-columns: auto 1fr;
  gap: 0.3rem 0.7rem;
  margin: 0;
  font-family: var(--font-heading);
  font-size: 0.95rem;
  line-height: 1.3;
}
dt { color: var(--faded-ink); font-size: inherit; font-style: italic; font-weight: 400 }
dd { margin: 0; overflow-wrap: anywhere }
