textarea, .proof { padding: 1.25rem; font: 1.1rem / 1.55 var(--font-heading) }
textarea { min-height: min(24rem, 40dvh) }
.proof { display: block; white-space: pre-wrap; overflow-wrap: anywhere }
mark { background: var(--destructive-soft); color: var(--destructive); text-decoration: underline wavy }
.wording { font-size: 1.1rem }
.list small { white-space: normal }
