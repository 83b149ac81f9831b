.outlook {
  display: grid;
  grid-template-columns: repeat(14, minmax(0, 1fr));
  gap: 1.25rem 0.375rem;
  padding: 0;
  list-style: none;
}

@media (max-width: 52rem) { .outlook { grid-template-columns: repeat(7, minmax(0, 1fr)) } }
@media print { section { display: none } }

.outlook li { margin: 0 }
.load { display: grid; gap: 0.25rem; color: inherit; text-align: center; text-decoration: none }
.amount { font-size: 0.8125rem; font-variant-numeric: tabular-nums }
.column { position: relative; height: 6rem; border-bottom: 1px solid var(--border) }
.column > span { position: absolute; inset: auto 12% 0; border-radius: 5px 5px 0 0 }
.capacity { background: color-mix(in srgb, var(--regrowing) 55%, transparent) }
.booked { background: var(--ready) }
.load:hover .capacity { background: var(--regrowing) }
.date { display: grid; font-weight: 600; line-height: 1.25 }
.date small { color: var(--muted-foreground); font-weight: 400 }

.over .amount { color: var(--destructive); font-weight: 700 }
.over .booked { background: var(--destructive) }

/* On an overbooked day, the capacity shows as a line across the column. */
.over .capacity { z-index: 1; border-top: 2px dashed var(--background); border-radius: 0; background: none }
