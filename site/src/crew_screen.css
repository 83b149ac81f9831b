/* On a phone, the totals keep to one row, so that the first stop is in view. */
@media (max-width: 40rem) {
  .stats { display: grid; grid-template-columns: repeat(3, 1fr); gap: 0.75rem; font-size: 0.875rem }
  .stats dt + dd { font-size: 1.5rem }
}
