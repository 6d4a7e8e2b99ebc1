.lapsing { display: grid; grid-template-columns: repeat(auto-fill, minmax(17rem, 1fr)); gap: .75rem; padding: 0; list-style: none }
.lapsing li { display: grid; margin: 0 }
.lapsing a { display: grid; align-content: start; gap: .15rem; padding: .85rem 1rem; border-radius: var(--radius); background: var(--warning-soft); color: inherit; text-decoration: none; overflow-wrap: anywhere }
.lapsing a:hover { box-shadow: 0 0 0 1px var(--warning) }
.lapsing a > :last-child { margin-top: .35rem }
.lapsing .wording { font-size: 1.35rem; line-height: 1.25 }

.finder { margin-top: 1.75rem }
.finder > :global(:first-child) { flex: 0 1 26rem; max-width: none }

small { color: var(--muted-foreground) }
.term { font-weight: 500 }
.cell { display: grid; justify-items: start; gap: .15rem; padding-block: .35rem; text-align: start; overflow-wrap: anywhere }
.cell p { margin: 0; display: flex; align-items: center; gap: .25rem }
.cell .wording { font-size: 1.2rem; line-height: 1.25 }

/* "No results" mustn't push the notice of a failed search off the screen. */
.wordings :global(.table-message) { padding-block: 1rem }
