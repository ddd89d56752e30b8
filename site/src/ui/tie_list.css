ul { margin: 0; padding: 0; list-style: none }
li { margin: 0 }
li:last-child { margin-bottom: 0.4rem }

.tie { display: grid; grid-template-columns: minmax(0, 1fr) auto auto; align-items: center }

p { margin: 0; font-family: var(--font-heading); font-size: 0.95rem; line-height: 1.3 }
span { white-space: nowrap }

.link { max-width: 100%; font: inherit; text-align: start; white-space: normal; overflow-wrap: anywhere }

.add { width: 100%; background: #e9dcbd }
