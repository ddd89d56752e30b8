.picture { display: block; width: 100%; height: auto; aspect-ratio: 16 / 9 }

.chalk { font-family: var(--font-heading); text-anchor: middle }

@media (prefers-reduced-motion: no-preference) {
  .person { transition: transform 0.2s ease-out }
}

.person { cursor: pointer }

@media screen {
  .tied { filter: drop-shadow(0 0 1.5px #fff) drop-shadow(0 0 2px #ffd86b99) }
  .lit {
    filter: drop-shadow(0 0 1.5px #fff) drop-shadow(0 0 1.5px #fff) drop-shadow(0 0 4px #ffd86b);
  }
}

@media print {
  .padlock { display: none }
}
