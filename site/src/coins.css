.coins { display: inline-flex; flex-wrap: wrap; gap: .22em; vertical-align: middle }
.coins.large { font-size: 2.25rem }
.coins.large:has(:nth-child(13)) { font-size: 1.375rem }

/* The three kinds differ in shape as well as in color: full, dashed and struck through. */
.coin { flex: none; width: 1em; height: 1em; border-radius: 50%; print-color-adjust: exact }
.coin.left {
  background: linear-gradient(140deg, #ffe08a, var(--gold) 65%);
  box-shadow: inset 0 0 0 .06em #c98a12, inset 0 0 0 .15em #ffd970, inset 0 0 0 .19em #d99a1e;
}
.coin.reserved { border: max(1.5px, .06em) dashed var(--gold); background: #f0b42938 }
.coin.spent {
  border: 1.5px solid;
  background: linear-gradient(135deg, transparent calc(50% - 1px), currentColor 0 calc(50% + .5px), transparent 0);
  opacity: .45;
}

.wallet {
  display: grid;
  gap: .875rem;
  padding: 1.625rem;
  border-radius: 1.125rem;
  outline: 1.5px dashed #ffffff40;
  outline-offset: -.5rem;
  background: linear-gradient(150deg, #3b3f9e, #1f2159);
  color: #fff;
  box-shadow: 0 .75rem 1.5rem -.875rem #1f2159;
  print-color-adjust: exact;
}
.caption {
  color: #d3d5ff;
  font-size: .75rem;
  font-weight: 600;
  letter-spacing: .1em;
  text-transform: uppercase;
}
.balance b { font: 700 3.25rem/.9 var(--font-heading); font-variant-numeric: lining-nums }
.legend {
  display: flex;
  gap: 1.25rem;
  margin: 0;
  padding: 0;
  list-style: none;
  color: #e4e5ff;
  font-size: .875rem;
}
.legend li { display: flex; align-items: center; gap: .375rem; margin: 0 }
