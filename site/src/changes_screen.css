h2 { margin: 2rem 0 .5rem }
h2:first-child { margin-top: 0 }
.change { display: grid; grid-template-columns: 4.25rem 1rem 13rem minmax(0, 1fr); justify-items: start; gap: .1rem .75rem; padding-block: .65rem; border-top: 1px solid var(--border); overflow-wrap: anywhere }
.change p { margin: 0 }
.time { justify-self: end; font-variant-numeric: tabular-nums; white-space: nowrap }

@media (max-width: 48rem) {
  .change { grid-template-columns: 4.25rem 1rem minmax(0, 1fr) }
  .change p { grid-column: 3 }
}
