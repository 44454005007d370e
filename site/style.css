@import "stet/look";

@palette { color: #4a4fc4; gray: cool }

/* Neither side of zero is good or bad, so these are kept apart from green and red. */
:root {
  --surplus: light-dark(#08788c, #55c6da);
  --shortfall: light-dark(#b4530a, #f5a55b);
  --radius: 0.6rem;
}

.signed { font-variant-numeric: tabular-nums; font-weight: 600; white-space: nowrap }
.surplus { color: var(--surplus) }
.shortfall { color: var(--shortfall) }

.account { display: flex; align-items: center; gap: 0.5rem; color: inherit; text-decoration: none }
.field { display: grid; gap: 0.25rem; align-content: start }
.short-form { max-width: 30rem }
.wide-form, .alert { max-width: none }
h1 .badge { letter-spacing: normal }
main section { border-top: 1px solid var(--border) }
.list > li > :is(.signed, .button) { align-self: center }
.list small { white-space: normal; overflow-wrap: anywhere }
.list b { font-weight: 550 }

.note { white-space: pre-wrap; overflow-wrap: anywhere }

/* A week's days */
.day-name b { font-weight: 550 }
.day-name[aria-current] b { color: var(--primary-text) }
tr:has(.day-name[aria-current]) { --row-background: color-mix(in srgb, var(--primary) 6%, var(--background)) }
.day-balance { display: inline-flex; vertical-align: middle; align-items: center; gap: 0.4rem }
.day-balance .crossing { display: flex; color: var(--primary-text) }
.hours-field { display: flex; flex-wrap: wrap; align-items: center; gap: 0.15rem 0.6rem }
.hours-field input { width: 5rem; text-align: end; font-variant-numeric: tabular-nums }
.days .field-error { white-space: normal }
.days .field-error button { margin-top: 0.25rem }
.their-value { display: none; flex-basis: 100% }
.field-error:has(button) + .their-value { display: block }
.days .plan { display: block }
.days select { width: 8rem }
.days :is(th, td):nth-child(2) { width: 22% }
.week-header, .week-steps { flex-wrap: nowrap }

/* The balance */
.notices:empty { display: none }
.notices { --gap: 0.5rem }
.course { display: grid; gap: 1.75rem; grid-template-columns: minmax(0, 1fr) }
.basis { margin-block: 0.75rem }
.way-back { display: grid; gap: 0.4rem; grid-template-columns: minmax(0, 1fr); border: 0 }
.way-back > :is(h2, p) { margin: 0 }
.advice { font-size: 1.15rem }
.suggested-day { display: flex; flex-wrap: wrap; align-items: baseline; gap: 0 0.5rem; font-variant-numeric: tabular-nums }
.suggested-day small { width: 100% }
.suggested-day b { font-size: 1.05rem; font-weight: 600 }
.suggested-day .signed { font-size: 0.8rem; font-weight: 500 }
.suggested-day .plan { color: var(--primary-text); font-weight: 600 }
td:has(> .suggested-day) { vertical-align: top }
.later-plans { margin-top: 1rem }

/* The team */
.balances > header > :last-child { flex: 0 1 15rem }
.balance-bar { display: inline-flex; align-items: center; gap: 0.5rem }
.balance-bar .signed { min-width: 3.5rem }
.track { position: relative; width: 8rem; height: 1rem; background: linear-gradient(var(--muted-foreground) 0 0) center / 1px 100% no-repeat }
.track > span { position: absolute; inset-block: 0.2rem; background: currentColor; opacity: 0.75 }
.track > .surplus { left: 50%; border-radius: 0 3px 3px 0 }
.track > .shortfall { right: 50%; border-radius: 3px 0 0 3px }

@media (max-width: 40rem) {
  /* A phone has no room for each day's Due and Balance. */
  .days :is(th, td):is(:nth-last-child(3), :last-child) { display: none }
  .days :is(th, td):nth-child(n + 2):nth-last-child(n + 4) { padding-inline: 0.3rem }

  /* On the form, a day's name and difference get a line of their own, above its three fields. */
  .days.editable tr { display: grid; grid-template-columns: 1fr 1fr 7.5rem; padding-block: 0.4rem; border-bottom: 1px solid var(--border); background: var(--row-background) }
  .days.editable :is(th, td) { width: auto; min-width: 0; height: auto; padding: 0.15rem 0.3rem; border: 0; box-shadow: none }
  .days.editable :is(th, td):first-child { grid-area: 1 / 1 / 2 / 3 }
  .days.editable :is(th, td):nth-child(6) { grid-area: 1 / 3 }
  .days.editable .day-name small { display: inline }
  .days select, .hours-field input { width: 100% }
  .days select { padding-inline: 0.4rem 1.6rem }
  .hours-field .suggested { font-size: 0.72rem }
  .calendar :is(th, td):not(:first-child, :last-child) { padding-inline: 0.25rem }
  .calendar :is(th, td):first-child { padding-inline-end: 0.25rem }
  .suggested-day { flex-direction: column }
  .suggested-day .plan { font-size: 0.7rem }
  .figures { grid-template-columns: repeat(3, 1fr); column-gap: 0.75rem }
  .stats dd:first-of-type { font-size: 1.4rem }
}

/* Signing in */
.porch { padding-top: 10vh }
.emblem line { stroke: var(--muted-foreground) }
.emblem path { stroke: currentColor; stroke-width: 2; stroke-linejoin: round; fill: currentColor; fill-opacity: 0.14 }
.emblem circle { fill: var(--primary-text) }
.sign-in { width: 100%; max-width: 24rem; margin-inline: auto }
.signed-out { visibility: hidden }
.sign-in-again { width: 26rem; border: 0; background: none; box-shadow: none }
.sign-in-again[open] { display: grid; gap: 1rem }
.sign-in-again > .row { order: -1 }
.sign-in-again::backdrop { background: var(--background) }
fieldset[name=code] { display: contents }
