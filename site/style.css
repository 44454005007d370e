@import "stet/look";

@palette { color: #4a4fc4; gray: cool }

/* Neither side of zero is good or bad, so these are kept apart from green and red. */
:root {
  --surplus: light-dark(#08788c, #55c6da);
  --shortfall: light-dark(#b4530a, #f5a55b);
  --radius: 0.6rem;
}

.signed { font-variant-numeric: tabular-nums; font-weight: 600; white-space: nowrap }
.surplus { color: var(--surplus) }
.shortfall { color: var(--shortfall) }

.account { display: flex; align-items: center; gap: 0.5rem; color: inherit; text-decoration: none }
.field { display: grid; gap: 0.25rem; align-content: start }
.short-form { max-width: 30rem }
.list b { font-weight: 550 }

/* Signing in */
.sign-in { width: 100%; max-width: 24rem; margin-inline: auto }
.signed-out { visibility: hidden }
.sign-in-again { width: 26rem; border: 0; background: none; box-shadow: none }
.sign-in-again[open] { display: grid; gap: 1rem }
.sign-in-again > .row { order: -1 }
.sign-in-again::backdrop { background: var(--background) }
fieldset[name=code] { display: contents }
