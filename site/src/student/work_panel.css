form, .alert { max-width: none; margin: 0 }
textarea { max-width: none; width: 100%; min-height: 18rem; max-height: 70vh; line-height: 1.6 }
footer { align-items: center }
.cost { flex: 1 1 12rem; margin: 0; color: var(--muted-foreground) }
