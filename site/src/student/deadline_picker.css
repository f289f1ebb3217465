.choices { display: grid; gap: .375rem }
.choice {
  display: flex;
  flex-wrap: wrap;
  align-items: baseline;
  justify-content: space-between;
  gap: 0 .5rem;
  padding: .5rem .75rem;
  border: 1px solid var(--border);
  border-radius: var(--radius);
}
.choice b { font-weight: 500 }
.choice small { color: var(--muted-foreground) }
.choice:hover { border-color: var(--gold) }
.choice[aria-pressed=true] { border-color: var(--gold); background: #f0b42926; box-shadow: 0 0 0 1px var(--gold) }
.choice[aria-pressed=true] > * { color: var(--foreground); font-weight: 700 }
