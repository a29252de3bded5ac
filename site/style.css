@import "stet/look";

/* The build works out the page's colors from this one, the blue of a night sky. */
@palette { color: #3f4aa8; gray: cool }

:root {
  --font-size: 15px;
  --font-heading: Charter, "Iowan Old Style", "Bitstream Charter", Georgia, serif;

  /* The three verdicts, and the band of scores that are too close to call. */
  --clear: light-dark(#17795e, #5fd3ae);
  --chance: light-dark(#a86200, #f5bd57);
  --out: light-dark(#6b7185, #8b91a6);
  --band: light-dark(#f5b84030, #f5bd5724);
}

/* A panel of night sky. It goes with the class `dark`. */

.sky {
  padding: clamp(1.25rem, 3vw, 2rem);
  border-radius: calc(var(--radius) * 1.5);
  color: var(--foreground);
}

@media screen {
  .sky {
    background:
      url(./stars.svg) top right / 22rem auto no-repeat,
      linear-gradient(120deg, #121632, #262d66);
  }
}

/* A high-contrast theme may draw in black, which wouldn't show on the sky. */
@media (forced-colors: active) {
  .sky { border: 1px solid; background: none }
}

.account { display: flex; align-items: center; gap: .5rem; color: inherit; text-decoration: none }
.problem { justify-items: center; padding: 3rem 1rem; text-align: center }
.form-card { max-width: 26rem }
.form-dialog { width: 36rem }
textarea { min-height: 5.5rem }

.sign-in { width: 100%; max-width: 24rem; margin-inline: auto }
.signed-out { visibility: hidden }
.sign-in-again { width: 26rem; border: 0; background: none; box-shadow: none }
.sign-in-again[open] { display: grid; gap: 1rem }
.sign-in-again > .row { order: -1 }
.sign-in-again::backdrop { background: var(--background) }
fieldset[name=code] { display: contents }
.prose { max-width: 46rem; white-space: pre-line; overflow-wrap: anywhere }
.proposal-title { font: 700 1.45rem/1.25 var(--font-heading); overflow-wrap: anywhere }
.proposal-title + p { overflow-wrap: anywhere }
.score { min-width: 2rem; font: 700 1.5rem/1.2 var(--font-heading); text-align: end }
li:has(> .score) { flex-wrap: nowrap; align-items: flex-start }
.two-lines { display: grid; padding-block: .3rem }
.two-lines a { font-weight: 500 }
.two-lines small { font-weight: 400 }
.stats, .table-tools { margin-top: 1.75rem }
section { border-top: 1px solid var(--border) }

.with-aside {
  display: grid;
  grid-template-columns: minmax(0, 1fr);
  gap: 2rem 3rem;
  align-items: start;
}

@media (width < 40rem) {
  .table-tools > * { flex: 1 1 100%; width: 100%; max-width: none }
}

@media (width >= 60rem) {
  .with-aside { grid-template-columns: minmax(0, 1fr) 26rem }
}
.ticket { font-family: ui-monospace, monospace }
