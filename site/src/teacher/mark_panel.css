form, textarea { max-width: none }
.saved { display: grid; gap: .375rem; padding: .75rem 1rem; border-radius: var(--radius); background: var(--muted) }
.saved p { margin: 0 }
