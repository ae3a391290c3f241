.since { display: flex; align-items: center; gap: .75rem }
.since select { width: auto }
.record { display: grid; gap: .2rem; padding-inline-start: .9rem; border-inline-start: 3px solid var(--standing) }
.record > :global(*) { margin-block: 0 }
.verdict { color: var(--standing) }
.pasted { white-space: pre-wrap }
