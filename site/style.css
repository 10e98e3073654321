@import "stet/look";

/* Night blue, with the look's amber kept for whatever is still unchecked. */
@palette { color: #3d4db7 }

:root { --font-heading: Charter, "Bitstream Charter", "Iowan Old Style", Georgia, serif }

.brand svg, .sign-in hgroup svg { color: var(--warning-mark) }
.account-link { display: flex; align-items: center; gap: .5rem; color: inherit; text-decoration: none }
main.reading { max-width: 54rem }

.sign-in { width: 100%; max-width: 24rem; margin-inline: auto }
.sign-in hgroup svg { width: 2.5rem; height: 2.5rem }
.signed-out { visibility: hidden }
.sign-in-again { width: 26rem; border: 0; background: none; box-shadow: none }
.sign-in-again[open] { display: grid; gap: 1rem }
.sign-in-again > .row { order: -1 }
.sign-in-again::backdrop { background: var(--background) }
fieldset[name=code] { display: contents }
