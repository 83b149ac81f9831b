.turn-panel {
  display: grid;
  grid-template-columns: repeat(auto-fit, minmax(min(24rem, 100%), 1fr));
  gap: 1.5rem 2.5rem;
  align-items: start;
}

.day-picker { display: grid; gap: 0.625rem }
.day-picker > * { margin: 0 }
.day-picker > p { margin-top: -0.5rem; font-size: 0.875rem }
.turn-actions:empty { display: none }

.days {
  display: grid;
  grid-template-columns: repeat(auto-fill, minmax(max(4.2rem, 20%), 1fr));
  gap: 0.5rem;
  padding: 0;
  list-style: none;
}

.days li { margin: 0 }

.day {
  position: relative;
  display: grid;
  align-content: start;
  justify-items: center;
  gap: 0;
  width: 100%;
  height: 100%;
  padding: 0.5rem 0.125rem;
  border: 1px solid transparent;
  border-radius: var(--radius);
  background: var(--muted);
  color: var(--muted-foreground);
  line-height: 1.35;
  opacity: 1;
}

.day::before { position: absolute; inset: 0.375rem auto auto 0.375rem }  /* The look's spinner. */
.day-name, .day small { font-size: 0.75rem }
.day-date { font-weight: 650 }
.day-state { margin-top: 0.25rem; font-size: 0.8125rem; font-weight: 600 }

.day-open { --edge: var(--ready) }
.day-open_late { --edge: var(--coarse) }

.day:enabled {
  border-color: var(--edge);
  background: color-mix(in srgb, var(--edge) 8%, var(--card));
  color: var(--foreground);
}

.day:enabled:hover { background: color-mix(in srgb, var(--edge) 22%, var(--card)) }
.day-open:enabled .day-state { color: var(--primary-text) }
.day-held { background: var(--primary); color: var(--primary-foreground) }
