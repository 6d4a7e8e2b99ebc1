.open { display: grid; grid-template-columns: 12rem minmax(0, 1fr); gap: .5rem 1rem; margin-top: 1rem }
.about { display: flex; flex-direction: column; align-items: start; gap: .25rem; padding-top: 1.25rem; overflow-wrap: anywhere }
.term { color: inherit; font-size: 1.05rem; font-weight: 600 }

@media (max-width: 48rem) {
  .open { grid-template-columns: minmax(0, 1fr) }
  .about { flex-flow: row wrap; align-items: baseline; justify-content: space-between; padding-top: .5rem }
}
