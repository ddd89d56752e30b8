.unread {
  display: flex;
  flex-wrap: wrap;
  align-items: center;
  gap: 0.5rem;
  margin-bottom: 0.75rem;
  padding: 0.6rem 0.8rem;
  border-inline-start: 4px solid var(--primary);
  border-radius: 3px;
  background: var(--mount);
}

p { flex: 1 1 18rem; margin: 0 }

@media print {
  .unread { display: none }
}
