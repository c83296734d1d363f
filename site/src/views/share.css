.share {
  display: flex;
  flex-wrap: wrap;
  align-items: center;
  gap: 0.5rem 0.75rem;
  margin-top: 1rem;
  scroll-margin-block: 1rem;
}

.share p { margin: 0 }

.share .address {
  margin-top: 0.5rem;
  padding: 0.5rem 0.75rem;
  border: 1px solid var(--border);
  border-radius: var(--radius);
  font-family: var(--letters);
  overflow-wrap: anywhere;
  -webkit-user-select: all;
  user-select: all;
}
