.discussion { display: grid; gap: .6rem; padding-top: .75rem; border-top: 1px solid var(--border) }
.remark p { margin: 0; white-space: pre-wrap }
small { color: var(--muted-foreground) }
