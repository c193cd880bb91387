@import "stet/look";

@palette { color: #0e7490 }

:root {
  --radius: 0.75rem;
  --font-size: 15px;
  --font-heading: Charter, "Iowan Old Style", "Bitstream Charter", Georgia, serif;
  --sky: light-dark(#e0f1f6, #122a32);
  --sand: light-dark(#dcc79a, #7d6c47);
}

.shell { background: light-dark(#f5f9fa, var(--background)) }
.banner {
  padding: 1.25rem 1.5rem 2.75rem; border-radius: 1.25rem;
  background: url(/coast.svg) bottom / 100% 2.75rem no-repeat, var(--sky);
}
.list > li:has(> .name) { align-items: center; gap: 0.75rem }
a.account { gap: 0.5rem; color: inherit; text-decoration: none }
a.card { color: inherit; text-decoration: none }
a.card:hover { border-color: var(--primary) }
.card { min-width: 0; overflow-wrap: anywhere }
.cards { display: grid; gap: 1rem; grid-template-columns: repeat(auto-fill, minmax(min(20rem, 100%), 1fr)) }
.cards > .card { --gap: 0.5rem; align-content: start }
.two-columns { display: grid; gap: 1rem; align-items: start; grid-template-columns: minmax(0, 3fr) minmax(0, 2fr) }
.two-columns > .stack { --gap: 1rem }
.day { margin-top: 1rem; padding: 0 }
.day > [hidden] { display: none }

/* With a good signal, the day comes before this is seen. */
.awaited { animation: appear 0.2s 0.3s backwards }
@keyframes appear { from { opacity: 0 } }

.today { padding-block: 0.75rem }
.status { white-space: normal }
h2.row { gap: 0.5rem }
h2.row > svg { color: var(--primary-text) }
.invitation { max-width: 32rem; margin: 2rem auto }

@media (width < 54rem) { .two-columns { grid-template-columns: minmax(0, 1fr) } }

.sign-in { width: 100%; max-width: 24rem; margin-inline: auto }
.signed-out { visibility: hidden }
.sign-in-again { width: 26rem; border: 0; background: none; box-shadow: none }
.sign-in-again[open] { display: grid; gap: 1rem }
.sign-in-again > .row { order: -1 }
.sign-in-again::backdrop { background: var(--background) }
fieldset[name=code] { display: contents }
