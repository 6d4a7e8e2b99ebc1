.ruling { display: grid; gap: .6rem; overflow-wrap: anywhere }
.ruling > :global(*), .ruling h3 { margin: 0 }
.ruling h3 { font-size: 1.4rem }
.in-force { border-color: var(--primary) }
.in-force .standing { color: var(--primary-text) }
.over { background: none; box-shadow: none }
.over h3, .over .standing, .outcome { color: var(--muted-foreground) }
.standing { font-weight: 600 }
.name { color: var(--foreground) }

.votes { display: grid; grid-template-columns: 4.25rem 1fr; align-items: baseline; gap: .35rem .5rem }
.votes:not(:has(dt)) { display: none }
.votes dt { margin: 0; color: var(--muted-foreground); font-weight: normal }
.votes dd { display: flex; flex-wrap: wrap; align-items: baseline; gap: .25rem .75rem; margin: 0 }
.reason { flex-basis: 100%; margin: 0 0 .25rem; white-space: pre-wrap }
.pips i { display: inline-block; width: .7rem; height: .7rem; margin-inline-end: .2rem; border: 1.5px solid var(--success); border-radius: 50% }
.pips .filled { background: var(--success) }

.outcome { margin-inline-start: auto }

@media (max-width: 36rem) {
  .outcome { flex-basis: 100% }
}
