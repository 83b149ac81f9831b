.plot-line { display: flex; flex-wrap: wrap; align-items: center; gap: 0.5rem 1rem }
.about { flex: 1 1 13rem; min-width: 0 }
.plot-name { color: inherit; font-weight: 600; text-decoration: none }
.plot-name:hover { text-decoration: underline }
.about .note { color: var(--foreground) }
