.album {
  display: grid;
  grid-template-columns: repeat(auto-fit, minmax(min(100%, 36rem), 1fr));
  gap: 1.5rem 2rem;
  margin-top: 0.75rem;
}

section { display: grid; grid-template: auto 1fr / minmax(0, 1fr); gap: 0.4rem }

h2 {
  margin: 0;
  color: var(--brass);
  font-family: var(--font-heading);
  font-size: 1.15rem;
  font-style: italic;
  font-weight: 500;
}

.link { color: var(--brass); font: inherit }

@media screen {
  .following :global(.person:not(.lit)) { filter: grayscale(0.9) contrast(0.75) }
  .following :global(.person.tied:not(.lit)) { filter: grayscale(0.3) drop-shadow(0 0 1.5px #fff) }
}

@media print {
  .album { display: block; margin: 0 }
  section { display: block; break-inside: avoid }
  section + section { break-before: page }
  h2 { color: var(--ink); text-align: center }

  /* The photograph starts small, and grows into what its words leave of the sheet, up to the width
     of its mount. So words that still don't fit run on, where a limit on height would lose them. */
  .one-sheet, .one-sheet :global(.mount) { display: flex; flex-direction: column; gap: 0 }
  .one-sheet { min-height: 100vh }
  .one-sheet :global(.mount) { flex: auto; width: 100%; container-type: inline-size }
  .one-sheet :global(.picture) {
    flex: 1 0 30mm;
    align-self: center;
    width: auto;
    min-height: 0;
    max-height: calc(100cqw * 9 / 16);
  }
}
