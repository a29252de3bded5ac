@import "stet/look";

/* The build works out the page's colors from this one, the blue of a night sky. */
@palette { color: #3f4aa8; gray: cool }

:root { --font-heading: Charter, "Iowan Old Style", "Bitstream Charter", Georgia, serif }

.account { display: flex; align-items: center; gap: .5rem; color: inherit; text-decoration: none }
.form-card { max-width: 26rem }
.form-dialog { width: 36rem }
textarea { min-height: 5.5rem }

.sign-in { width: 100%; max-width: 24rem; margin-inline: auto }
.signed-out { visibility: hidden }
.sign-in-again { width: 26rem; border: 0; background: none; box-shadow: none }
.sign-in-again[open] { display: grid; gap: 1rem }
.sign-in-again > .row { order: -1 }
.sign-in-again::backdrop { background: var(--background) }
fieldset[name=code] { display: contents }
.prose { max-width: 46rem; white-space: pre-line; overflow-wrap: anywhere }
.aside { align-self: start }
