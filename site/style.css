@import "stet/look";

@palette { color: #24457f; gray: warm }

:root { --font-heading: Charter, "Bitstream Charter", "Iowan Old Style", Georgia, "Liberation Serif", serif }

form.card { align-content: start }

.sign-in { width: 100%; max-width: 24rem; margin-inline: auto }
.sign-in-again { width: 26rem; border: 0; background: none; box-shadow: none }
.sign-in-again[open] { display: grid; gap: 1rem }
.sign-in-again > .row { order: -1 }
.sign-in-again::backdrop { background: var(--background) }

/* Words that would go into a story are set as they'd be printed, wherever they appear. */
.wording { font-family: var(--font-heading); font-weight: 700; overflow-wrap: anywhere }

.shift-day { background: light-dark(#dff0fb, #14354b); color: light-dark(#14527a, #a8d8f8) }
.shift-evening { background: light-dark(#f8e3f1, #47203d); color: light-dark(#802765, #f2b8e0) }
.shift-overnight { background: light-dark(#e4e3f6, #2c2a55); color: light-dark(#3b3890, #c5c2fa) }

.with-panel { display: grid; grid-template-columns: minmax(0, 22rem) minmax(0, 1fr); align-items: start; gap: 2.5rem }
.with-panel h2 { margin: 0 }

@media (max-width: 56rem) {
  .with-panel { grid-template-columns: minmax(0, 1fr); gap: 1.5rem }
}
