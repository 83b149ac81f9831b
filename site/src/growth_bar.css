.growth { margin: 0 }
.growth-bar { position: relative; display: flex; height: 0.875rem; margin-block: 1.5rem 1.75rem }

.regrowing { --age: var(--regrowing) }
.ready { --age: var(--ready) }
.coarse { --age: var(--coarse) }

.band { background: var(--age) }
.band.regrowing { border-radius: 1rem 0 0 1rem }
.band.coarse { flex: 1; border-radius: 0 1rem 1rem 0 }

.mark { position: absolute; translate: -50%; font-size: 0.75rem; font-weight: 600; line-height: 1 }
.mark::after { content: ""; position: absolute; left: 50%; translate: -50% }
.today { bottom: calc(100% + 0.5rem) }
.today::after { top: calc(100% + 0.2rem); width: 2px; height: 1.175rem; background: var(--foreground) }
.turn { top: calc(100% + 0.4rem) }

.turn::after {
  bottom: calc(100% + 0.2rem);
  width: 1.275rem;
  height: 1.275rem;
  border: 3px solid var(--card);
  border-radius: 50%;
  background: var(--foreground);
}

dl { display: flex; flex-wrap: wrap; justify-content: space-between; gap: 0.5rem; margin: 0 }
dt { color: var(--muted-foreground); font-size: 0.8125rem; font-weight: 400; white-space: nowrap }
dd { margin: 0; font-weight: 600; white-space: nowrap }

dt::before {
  content: "";
  display: inline-block;
  width: 0.625rem;
  height: 0.625rem;
  margin-inline-end: 0.375rem;
  border-radius: 50%;
  background: var(--age);
}
