form, .foot { display: grid; grid-template-columns: repeat(2, minmax(0, 1fr)); gap: 0.5rem }

form { padding-block: 0.5rem; border-block: 1px solid #382c2426 }

.foot { grid-column: 1 / -1; scroll-margin-block: 0.75rem }

p { grid-column: 1 / -1; margin: 0; font-size: 0.88rem; overflow-wrap: anywhere }

button { width: 100% }
button:not(.primary) { background: #e9dcbd }
