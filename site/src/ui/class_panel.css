.hint { margin: -0.3rem 0 0; color: var(--faded-ink); font-size: 0.88rem }

.size span { display: flex; justify-content: space-between }
.size input { display: block; width: 100% }

.segmented { display: flex }
.segmented button { flex: 1 }

.feature p {
  display: grid;
  grid-template-columns: 1fr auto 1fr;
  align-items: baseline;
  margin: 0;
  font-size: 0.88rem;
}
.feature small { color: var(--faded-ink); font-size: 0.76rem }
.feature small:last-child { text-align: end }

.school {
  display: grid;
  grid-template-columns: minmax(0, 1fr) 5rem;
  gap: 0.6rem;
  align-items: start;
}
.school p { grid-column: 1 / -1; margin: 0; font-size: 0.88rem }
