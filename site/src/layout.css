.brand { font-family: var(--font-heading); font-size: 1.15rem; white-space: nowrap }
.me { display: flex; align-items: center; gap: .5rem; color: inherit; text-decoration: none; line-height: 1.2 }
.me small { display: block; color: var(--muted-foreground) }
nav .badge { background: var(--destructive); color: var(--background); border-radius: 1rem }
.signed-out { visibility: hidden }

.entrance { display: grid; grid-template-columns: 1fr 1fr; min-height: 100dvh }
.entrance aside { display: grid; align-content: center; gap: 1rem; padding: clamp(1.5rem, 6vw, 6rem); background: #16233b; color: #dfe5f0; font-size: 1.15rem }
.entrance aside :global(svg) { width: 2.5rem; height: 2.5rem; color: #f0b44c }
.entrance main { place-self: center; width: min(27rem, 100%); padding: 1.5rem }
.masthead { margin: 0; font: 700 clamp(2rem, 4.5vw, 3.75rem) / 1.05 var(--font-heading); color: white }

/* The bar runs out of room well before the links move to the foot of a phone. */
@media (max-width: 70rem) { .who { display: none } }
@media (40rem < width <= 62rem) { .brand span { display: none } }

@media (max-width: 48rem) {
  .entrance { grid-template: auto 1fr / 1fr }
  .entrance main { align-self: start }
}
