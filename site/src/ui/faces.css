.faces {
  display: grid;
  grid-template-columns: repeat(auto-fill, minmax(8rem, 1fr));
  gap: 0.7rem;
  margin: 0;
  padding: 0;
  list-style: none;
}

li {
  display: grid;
  align-content: space-between;
  margin: 0;
  padding: 0.35rem 0.35rem 0.15rem;
  border-radius: 3px;
  background: var(--mount);
  box-shadow: 0 1px 2px #0006, 0 4px 12px #0004;
}

li.locked { background: #f0d692 }
li:has(.portrait[aria-pressed="true"]) { outline: 3px solid var(--brass); outline-offset: 2px }

.portrait { display: block; min-width: 0; background: none }
.portrait span {
  display: block;
  margin-top: 0.3rem;
  font-family: var(--font-heading);
  font-size: 0.9rem;
  line-height: 1.15;
  text-align: center;
  overflow-wrap: anywhere;
}

div { display: flex; justify-content: center; gap: 0.5rem }
div [aria-pressed="true"] { color: var(--primary); background: none }
