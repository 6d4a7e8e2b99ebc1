ul { padding: 0; list-style: none }
li { margin: 0 }
li + li { border-top: 1px solid var(--border) }
a { display: grid; grid-template-columns: minmax(0, 1fr) minmax(0, 2fr) 7rem; align-items: center; justify-items: start; gap: .1rem 1rem; padding-block: .65rem; color: inherit; text-decoration: none; overflow-wrap: anywhere }
.term { color: var(--primary); font-weight: 500 }
a:hover .term { text-decoration: underline }

@media (max-width: 48rem) {
  a { grid-template-columns: minmax(0, 1fr) auto }
  .term { grid-column: 1 / -1 }
}
