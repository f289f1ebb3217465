.person { display: flex; align-items: center; gap: .625rem }

.date-tile {
  flex: none;
  display: grid;
  width: 3.25rem;
  padding-block: .375rem;
  border-radius: var(--radius);
  background: var(--muted);
  text-align: center;
  line-height: 1.15;
}
.date-tile small {
  color: var(--primary-text);
  font-size: .7rem;
  font-weight: 700;
  letter-spacing: .06em;
  text-transform: uppercase;
}
.date-tile b { font: 700 1.5rem/1.1 var(--font-heading) }

.badges { display: inline-flex; flex-wrap: wrap; gap: .375rem }
.badges:empty { display: none }
.back {
  display: inline-flex;
  align-items: center;
  gap: .375rem;
  margin-bottom: .5rem;
  text-decoration: none;
}

.score { display: flex; flex-wrap: wrap; align-items: baseline; gap: 0 .625rem }
.score b { font-size: 1.25rem }
