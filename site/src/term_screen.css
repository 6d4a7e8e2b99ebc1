.current { display: grid; gap: .6rem; margin-bottom: 1rem; padding: 1.25rem; border-radius: var(--radius); background: var(--selected); overflow-wrap: anywhere }
.current p { margin: 0 }
.current .wording { margin-inline-end: .35rem; font-size: 2rem; line-height: 1.15 }

.forecast { margin: 0; padding: 0; list-style: none }
.forecast li { position: relative; display: grid; margin: 0 .35rem; padding: 0 1.25rem 1rem; border-inline-start: 2px dotted var(--input) }
.forecast li:last-child { padding-bottom: 0; border-color: transparent }
.forecast li::before { content: ""; position: absolute; inset-inline-start: -7px; width: 12px; height: 12px; border: 2px solid var(--primary); border-radius: 50%; background: var(--background) }
.forecast li:first-child::before { background: var(--primary) }
.forecast span { margin-top: -.35rem; font-size: 1.1rem; line-height: 1.3 }
.forecast small { color: var(--muted-foreground) }
