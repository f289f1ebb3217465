.progress { flex: 0 1 15rem; display: grid; gap: .375rem }
.bar {
  width: 100%;
  height: .5rem;
  overflow: hidden;
  border-radius: 1rem;
  background: var(--border);
}
.handed-in { fill: var(--primary) }
.missed { fill: var(--destructive) }

@media (max-width: 40rem) {
  .progress { flex-basis: 100% }
}
