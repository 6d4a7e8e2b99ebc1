.timeline { display: grid; grid-template-columns: 12rem minmax(0, 1fr); align-items: center; gap: .4rem 1rem; overflow-wrap: anywhere }
.term { display: grid; justify-items: start; line-height: 1.35 }
.bars { display: flex; overflow: hidden; border-radius: var(--radius) }
.bar { display: grid; flex: none; padding-block: .3rem; overflow: hidden; box-shadow: inset -2px 0 var(--background); line-height: 1.3 }
.bar:last-child { box-shadow: none }
.bar > * { padding-inline: .4rem .15rem; overflow: hidden; text-overflow: ellipsis; white-space: nowrap; color: inherit }

/* A short bar has no room for its words, which are in its tooltip. */
.bar { container-type: inline-size }
@container (width < 7rem) { .bar small { opacity: 0 } }
@container (width < 3rem) { .bar b { opacity: 0 } }

.provisional { background: var(--warning-soft); color: var(--warning) }
.ratified { background: var(--success-soft); color: var(--success) }
.lapsed { background: repeating-linear-gradient(135deg, var(--secondary) 0 5px, transparent 5px 10px); color: var(--muted-foreground) }

.legend { grid-column: -2; gap: 1rem; margin: .25rem 0 0; color: var(--muted-foreground); font-size: .8rem }
.legend i { display: inline-block; width: .7rem; height: .7rem; margin-inline-end: .35rem; border: 1px solid; border-radius: 2px; vertical-align: -1px }

@media (max-width: 48rem) {
  .timeline { grid-template-columns: 6rem 56rem; overflow-x: auto }
  .legend { grid-column: 1 / -1 }
}
