.choices { display: grid; gap: .375rem; max-height: 21rem; overflow-y: auto; padding: 2px }

/* A pick isn't saved until this is pressed, so it stays in view, and clear of a phone's nav. */
.choices + button { position: sticky; bottom: .75rem; width: 100% }
@media (max-width: 56rem) {
  .choices + button { bottom: 4.5rem }
}

.choice {
  display: flex;
  flex-wrap: wrap;
  align-items: baseline;
  justify-content: space-between;
  gap: 0 .5rem;
  padding: .5rem .75rem;
  border: 1px solid var(--border);
  border-radius: var(--radius);
}
.choice b { display: flex; align-items: center; gap: .375rem; font-weight: 500 }
.choice small { color: var(--muted-foreground) }
.choice:hover { background: var(--muted) }
.choice[aria-pressed=true] {
  border-color: var(--gold);
  background: #f0b42926;
  box-shadow: 0 0 0 1px var(--gold);
}
.choice[aria-pressed=true] > * { color: var(--foreground); font-weight: 700 }
