.mount {
  margin: 0;
  padding: clamp(0.5rem, 1.3vw, 1.1rem);
  border-radius: 3px;
  background: var(--mount);
  box-shadow: 0 1px 2px #0006, 0 12px 32px #0005;
}

figcaption {
  color: var(--ink);
  font-family: var(--font-heading);
  font-size: 0.92rem;
  text-align: center;
}

h2 {
  margin: 0.55rem 0 0.25rem;
  font-size: 1.1rem;
  font-weight: 500;
  letter-spacing: 0.14em;
  text-transform: uppercase;
}

.rows { width: fit-content; max-width: 100%; margin-inline: auto; text-align: start }

/* Only the name of a row reaches the margin, so a line that runs on isn't taken for another row. */
p { margin: 0; padding-inline-start: 1.5em; line-height: 1.35; text-indent: -1.5em }
p + p { margin-top: 0.25em }

i { color: var(--faded-ink); font-weight: 700 }

span { white-space: nowrap }

.news {
  margin: 0.5rem 0 0;
  padding: 0.4rem 0 0;
  border-top: 3px double #382c2433;
  color: var(--faded-ink);
  font-style: italic;
  list-style: none;
  overflow-wrap: anywhere;
}
.news li { margin: 0.1rem 0; line-height: 1.3; text-wrap: balance }

.name { display: inline; width: auto; border-radius: 3px; font: inherit }
.name :global(svg) {
  display: inline;
  width: 0.75em;
  height: 0.75em;
  margin-inline-end: 0.2em;
  color: var(--primary);
  vertical-align: baseline;
}

@media screen {
  .name.tied {
    background: #f5e6bd;
    box-shadow: 0 0 0 2px #f5e6bd;
    text-decoration: underline dotted;
  }
  .name.pointed-at, .name[aria-pressed="true"] {
    background: #f0d692;
    box-shadow: 0 0 0 2px #f0d692;
  }
}

@media print {
  .mount { max-width: 225mm; margin: auto; background: none; box-shadow: none }
  .name :global(svg) { display: none }
}
