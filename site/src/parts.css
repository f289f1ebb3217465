.person { display: flex; align-items: center; gap: .625rem }
.person b { font-weight: 600 }
.person small { display: block; color: var(--muted-foreground); font-weight: 400 }
