.banner {
  display: flex;
  flex-wrap: wrap;
  align-items: center;
  gap: 0.5rem;
  margin-bottom: 1.25rem;
  padding: 0.5rem 0.6rem 0.5rem 1rem;
  border-radius: 0.75rem;
  background: color-mix(in srgb, var(--primary) 12%, var(--surface));
}

.banner p { flex: 1 1 20rem }
.banner button:not(.primary) { background: var(--surface) }

@media print {
  .banner { display: none }
}
