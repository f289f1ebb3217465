textarea { width: 100%; min-height: 18rem; max-height: 70vh; line-height: 1.6 }
footer { align-items: center }
.cost { flex: 1 1 12rem; color: var(--muted-foreground) }
