@import "stet/look";

/* The green of a tea bush. The build works out the page's other colors from it. */
@palette { color: #2f6b34; gray: warm }

:root {
  --font-heading: "Iowan Old Style", "Palatino Linotype", Palatino, Georgia, serif;
  --font-size: 16px;
  --radius: 10px;

  /* The three ages of a shoot. */
  --regrowing: light-dark(#d6e7b4, #46562c);
  --ready: light-dark(#3f8a3a, #69b55f);
  --coarse: light-dark(#c99a5b, #94703f);
}

/* What people type may have nowhere to break, as in a link or a title number. */
body { overflow-wrap: anywhere }
[role=option] { white-space: normal }

.brand { font-family: var(--font-heading); font-size: clamp(1rem, 4.4vw, 1.15rem); white-space: nowrap }
.flow section { border-top-color: var(--primary) }
.list small { white-space: normal }
.stack > h2:has(svg) { display: flex; align-items: center; gap: 0.5rem }
label .combobox, label [role=combobox] { width: 100% }

.account-link {
  max-width: 18vw;
  overflow: hidden;
  color: inherit;
  text-decoration: none;
  text-overflow: ellipsis;
  white-space: nowrap;
}

/* Beside the menu, a long name only gets the room that's left. */
@media (min-width: 48rem) {
  nav + .row .account-link { max-width: clamp(3rem, 100vw - 53rem, 18vw) }
}

.account-link:hover { text-decoration: underline }
.back { display: flex; align-items: center; gap: 0.375rem; width: fit-content }
.farmer-line { display: flex; flex-wrap: wrap; column-gap: 0.75rem }
.plot-card > header { display: grid; grid-template-columns: 1fr auto; margin: 0 }
.plot-card h2 { font-family: var(--font-heading); font-size: 1.5rem }
.field-pair { display: grid; grid-template-columns: 1fr 1fr; gap: 1rem; align-items: start }

.password-form { max-width: 28rem }
.sign-in { width: 100%; max-width: 24rem; margin-inline: auto }
.sign-in button { width: 100% }
.signed-out { visibility: hidden }
.sign-in-again { width: 26rem; border: 0; background: none; box-shadow: none }
.sign-in-again[open] { display: grid; gap: 1rem }
.sign-in-again > .row { order: -1 }
.sign-in-again::backdrop { background: var(--background) }
fieldset[name=code] { display: contents }
