@import "stet/look";

/* The build works out the page's colors from this one. `stet doc PAGE-PARTS.look` has the other settings, and the classes. */
@palette { color: #4f46b8 }

.sign-in { width: 100%; max-width: 24rem; margin-inline: auto }
.signed-out { visibility: hidden }
.sign-in-again { width: 26rem; border: 0; background: none; box-shadow: none }
.sign-in-again[open] { display: grid; gap: 1rem }
.sign-in-again > .row { order: -1 }
.sign-in-again::backdrop { background: var(--background) }
fieldset[name=code] { display: contents }

.doorway-brand { margin-block: 8vh 1rem; text-align: center; justify-items: center; display: grid; gap: .5rem }
.doorway-brand svg { width: 3rem; height: 3rem; color: var(--primary-text) }
.doorway-brand strong { font-size: 1.5rem }
.short-form { max-width: 28rem }
.field-pair { display: grid; grid-template-columns: repeat(auto-fit, minmax(9rem, 1fr)); gap: 1rem; align-items: start }
.person { display: inline-flex; align-items: center; gap: .6rem; font-weight: 500 }
