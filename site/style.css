@import "stet/look";

/* The blue of a blueprint. The build works out the page's other colors from it. */
@palette { color: #1d4e89; gray: cool }

:root { --radius: 6px }

/* A main column, with a panel beside it if there's room. */
.beside { display: grid; grid-template-columns: minmax(0, 1fr) 21rem; gap: 2rem; align-items: start }
@media (width < 60rem) { .beside { grid-template-columns: minmax(0, 1fr) } }

.account { height: auto; text-align: start; line-height: 1.2 }
.account small { display: block; color: var(--muted-foreground); font-weight: 400 }

.porch { max-width: 28rem; padding-top: 10vh }
.porch > .brand { display: flex; gap: 0.6rem; align-items: center; font-size: 1.5rem; font-weight: 650; color: var(--primary-text) }

.sign-in { width: 100% }
.signed-out { visibility: hidden }
.sign-in-again { width: 26rem; border: 0; background: none; box-shadow: none }
.sign-in-again[open] { display: grid; gap: 1rem }
.sign-in-again > .row { order: -1 }
.sign-in-again::backdrop { background: var(--background) }
fieldset[name=code] { display: contents }
