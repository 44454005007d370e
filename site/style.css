@import "stet/look";

@palette { color: #4a4fc4; gray: cool }

/* Neither side of zero is good or bad, so these are kept apart from green and red. */
:root {
  --surplus: light-dark(#08788c, #55c6da);
  --shortfall: light-dark(#b4530a, #f5a55b);
  --radius: 0.6rem;
}

.signed { font-variant-numeric: tabular-nums; font-weight: 600; white-space: nowrap }
.surplus { color: var(--surplus) }
.shortfall { color: var(--shortfall) }

.account { display: flex; align-items: center; gap: 0.5rem; color: inherit; text-decoration: none }
.field { display: grid; gap: 0.25rem; align-content: start }
.short-form { max-width: 30rem }
.list b { font-weight: 550 }

.note { white-space: pre-wrap; overflow-wrap: anywhere }

/* A week's days */
.day-name b { font-weight: 550 }
.day-name[aria-current] b { color: var(--primary-text) }
tr:has(.day-name[aria-current]) { --row-background: color-mix(in srgb, var(--primary) 6%, var(--background)) }
.day-balance { display: inline-flex; align-items: center; gap: 0.4rem }
.day-balance .crossing { display: flex; color: var(--primary-text) }
.hours-field { display: flex; flex-wrap: wrap; align-items: center; gap: 0.15rem 0.6rem }
.hours-field input { width: 5rem; text-align: end; font-variant-numeric: tabular-nums }
.hours-field .field-error { white-space: normal }
.days select { width: 8rem }

/* The balance */
.notices:empty { display: none }
.notices { --gap: 0.5rem }
.course { display: grid; gap: 1.75rem; grid-template-columns: minmax(0, 1fr) }
.way-back { display: grid; gap: 0.4rem; grid-template-columns: minmax(0, 1fr) }
.advice { font-size: 1.15rem }
.planned-day { display: flex; flex-wrap: wrap; align-items: baseline; gap: 0 0.5rem; font-variant-numeric: tabular-nums }
.planned-day small { width: 100% }
.planned-day b { font-size: 1.05rem; font-weight: 600 }
.planned-day .signed { font-size: 0.8rem; font-weight: 500 }

/* Signing in */
.sign-in { width: 100%; max-width: 24rem; margin-inline: auto }
.signed-out { visibility: hidden }
.sign-in-again { width: 26rem; border: 0; background: none; box-shadow: none }
.sign-in-again[open] { display: grid; gap: 1rem }
.sign-in-again > .row { order: -1 }
.sign-in-again::backdrop { background: var(--background) }
fieldset[name=code] { display: contents }
