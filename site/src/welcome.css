.welcome {
  display: grid;
  grid-template: 1fr auto / 1fr minmax(0, 30rem) 24rem 1fr;
  gap: 2rem 3rem;
  align-items: center;
  min-height: 100dvh;
  padding-top: 2rem;
}

.about { grid-column: 2 }
h1 { color: var(--primary-text); font-size: clamp(2rem, 5vw, 3.5rem); line-height: 1.05 }
.about p { margin-top: 1rem; color: var(--muted-foreground); font-size: 1.125rem }

.hills { grid-column: 1 / -1; width: 100%; height: clamp(8rem, 21vw, 30rem) }
.sun { fill: #f2c14e }
.far { fill: var(--regrowing) }
.middle { fill: #6aa84f }
.near { fill: #2f6b34 }
.bushes { fill: none; stroke: #d6e7b455; stroke-width: 13; stroke-dasharray: 5 15; stroke-linecap: round }

@media (max-width: 56rem) {
  .welcome { grid-template: auto 1fr auto / minmax(0, 24rem); justify-content: center; gap: 1.5rem }
  .about { grid-column: 1; padding-inline: 1rem }
  .welcome > :global(.sign-in) { width: auto; margin-inline: 1rem }
  .hills { width: 100vw; justify-self: center }
}
