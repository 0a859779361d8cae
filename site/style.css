@import "stet/look";

/* The orange of a safety vest. Text is a little large, since it's read outdoors by tired people. */
@palette { color: #d9480f; gray: warm }
:root { --font-size: 15px; --radius: 10px }

/* A main column and a narrow one, which goes below it on a phone unless it's urgent. */
.with-side { display: grid; grid-template-columns: minmax(0, 1fr) 23rem; gap: 1.5rem 2rem; align-items: start }

@media (max-width: 54rem) {
  .with-side { grid-template-columns: minmax(0, 1fr) }
  .with-side > .urgent { order: -1 }
}

.brand:only-child { margin-inline: 0 auto }
form > p { margin: 0 }
.zone-field input { width: 100% }
.field-pair { display: grid; grid-template-columns: repeat(auto-fit, minmax(9rem, 1fr)); gap: 1rem; align-items: start }
.refusal { max-width: 34rem; margin: 15vh auto; padding: 1rem; justify-items: center; align-items: center; text-align: center }
.open-places { display: grid; grid-template-columns: repeat(auto-fill, minmax(9.5rem, 1fr)); gap: 0.5rem }
.open-places > button { justify-content: start; height: auto; padding: 0.6rem; white-space: normal }
.relay-card { color: inherit; text-decoration: none }
.relay-card:hover { border-color: var(--primary) }

/* Signing in. */
.sign-in { width: 100%; max-width: 24rem; margin-inline: auto }
.signed-out { visibility: hidden }
.sign-in-again { width: 26rem; border: 0; background: none; box-shadow: none }
.sign-in-again[open] { display: grid; gap: 1rem }
.sign-in-again > .row { order: -1 }
.sign-in-again::backdrop { background: var(--background) }
fieldset[name=code] { display: contents }

/* The cells of the tables. */
.two-lines { display: grid; min-width: 0; font-variant-numeric: tabular-nums; line-height: 1.35 }
.two-lines > span { font-weight: 600 }
.two-lines > small { color: var(--muted-foreground); font-weight: 400 }
.runner { display: flex; gap: 0.6rem; align-items: center }
.schedule tr:has(.me) { --row-background: var(--selected) }
.schedule td.wrap { min-width: 0; padding-block: 0.55rem }

@media (max-width: 40rem) {
  .schedule :is(td, th):not(:first-child) { padding-inline: 0.3rem }
  .schedule small { font-size: 0.8rem }
  .schedule .clock-time, .schedule .exchange-name > span, .upcoming .runner small { white-space: nowrap }

  /* There is no room for the column of rests. */
  .upcoming tr > :nth-child(4) { display: none }
}
