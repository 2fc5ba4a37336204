@import "stet/look";

/* The build works out the page's colors from this one. `stet doc PAGE-PARTS.look` has the other settings, and the classes. */
@palette { color: #4f46b8 }

:root {
  --work: #fbbf4d;
  --paid: #aaa4ff;
  --rest: #6ee0c2;
  --sky: linear-gradient(100deg, #151638, #1d1b4d 55%, #2a3566);
}

.sign-in { width: 100%; max-width: 24rem; margin-inline: auto }
.signed-out { visibility: hidden }
.sign-in-again { width: 26rem; border: 0; background: none; box-shadow: none }
.sign-in-again[open] { display: grid; gap: 1rem }
.sign-in-again > .row { order: -1 }
.sign-in-again::backdrop { background: var(--background) }

.doorway-brand { margin-block: 8vh 1rem; text-align: center; justify-items: center; display: grid; gap: .5rem }
.doorway-brand svg { width: 3rem; height: 3rem; color: var(--primary-text) }
.doorway-brand strong { font-size: 1.5rem }
.refusal { display: grid; justify-items: center; gap: 1rem; padding: 15vh 1rem; text-align: center }
.refusal h1 { font-size: 1.25rem }
.short-form { max-width: 28rem }
.field-pair { display: grid; grid-template-columns: repeat(auto-fit, minmax(8rem, 1fr)); gap: 1rem; align-items: start }
.day-rates { grid-template-columns: repeat(auto-fit, minmax(5.5rem, 1fr)) }
.holiday-name { overflow-wrap: anywhere; white-space: normal }
.person { display: inline-flex; align-items: center; gap: .6rem; font-weight: 500 }
.card h2 { font-size: 1.05rem }
article.card { gap: .75rem }
article.card :is(h2, p, dl) { margin: 0 }
.flow > .stats { margin-block: 1.75rem }
.figure { text-wrap: balance }
.back { display: inline-flex; align-items: center; gap: .35rem; width: fit-content; color: var(--muted-foreground); text-decoration: none }
.back + header { margin-top: .5rem }
.count { min-width: 1.15rem; padding-inline: .3rem; border-radius: 1rem; background: var(--work); color: #2b1c00; font-size: .72rem; font-weight: 700; line-height: 1.15rem; text-align: center }

.brand { white-space: nowrap }
.my-name { max-width: 11rem; overflow: hidden; text-overflow: ellipsis }

/* A supervisor's six tabs need most of a tablet's width. */
@media (max-width: 72rem) {
  .my-name { display: none }
}

@media (48rem < width <= 62rem) {
  .shell nav svg { display: none }
}

/* On a phone, the count sits on the corner of its tab's icon. */
@media (max-width: 48rem) {
  nav a:has(.count) { position: relative }
  .count { position: absolute; top: .15rem; inset-inline-start: calc(50% + .35rem) }
}

.tiles { display: grid; grid-template-columns: repeat(auto-fill, minmax(15rem, 1fr)); gap: .75rem }
.tile { display: flex; align-items: center; gap: .75rem; padding: .85rem 1rem; color: inherit; text-decoration: none; overflow-wrap: anywhere }
.tile small { display: block }
a.tile:hover { border-color: var(--ring) }

/* A night's sheet. */
.audience { display: flex; align-items: center; gap: .4rem }
.sheet-columns { display: grid; grid-template-columns: minmax(0, 3fr) minmax(0, 2fr); gap: 1rem; align-items: start }
.sums, .callouts, .history { list-style: none; padding: 0; margin: 0 }
.sums li { display: flex; justify-content: space-between; padding-block: .45rem; border-top: 1px solid var(--border); font-variant-numeric: tabular-nums }
.by-rate { grid-template-columns: minmax(0, 1fr) }
.by-rate :is(th, td):not(:first-child) { padding-inline: .6rem 0 }
.by-rate :is(th, td):first-child { padding-inline: 0 }
.callouts { counter-reset: callout }
.callouts > li { display: grid; grid-template-columns: auto minmax(0, 1fr) auto auto; gap: .1rem .75rem; align-items: center; padding-block: .65rem; border-top: 1px solid var(--border) }
.callouts .note { grid-column: 2 / 4; overflow-wrap: anywhere }
.callout-buttons { grid-area: 1 / 4; display: flex }
.callouts > li::before { content: counter(callout); counter-increment: callout; display: grid; place-items: center; width: 1.5rem; height: 1.5rem; border-radius: 50%; background: var(--work); color: #2b1c00; font-size: .8rem; font-weight: 700 }
.history li { display: flex; flex-wrap: wrap; justify-content: space-between; gap: .15rem 1rem; padding-block: .45rem; border-top: 1px solid var(--border) }
.history q { flex-basis: 100% }
.reason { overflow-wrap: anywhere; white-space: pre-line }
h1 .claim-status { margin-inline-start: .5rem; vertical-align: middle; letter-spacing: normal }
.new-callout { max-width: none; padding: 1rem; border-radius: var(--radius); background: var(--muted) }
.time-field { position: relative; display: grid; gap: .4rem }
.time-field > .link { position: absolute; top: 0; inset-inline-end: 0; font-size: .85rem }
.day-end { display: grid; grid-template-columns: 1fr auto; gap: .5rem; align-items: end }
.day-end button { align-self: end }
.day-end .form-error { grid-column: 1 / -1 }

@media (max-width: 52rem) {
  .sheet-columns { grid-template-columns: minmax(0, 1fr) }
  .callouts .effect { grid-column: 2 / 4; justify-self: start }
}

@media print {
  .new-callout, .callout-buttons, .step-buttons { display: none }
}
