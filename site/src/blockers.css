.stripes { display: flex; flex: none; height: .75rem; overflow: hidden; border-radius: 3px }
.stripes > span { flex: 1; background: linear-gradient(to right, var(--standing) max(75%, 100% - 2px), transparent 0) }
.tally { display: grid; gap: .25rem; margin: 0; padding: 0; list-style: none }
.blockers { display: grid; gap: .35rem; padding-top: .9rem; border-top: 1px solid var(--border) }
.blockers h3 { font-family: var(--font-sans) }
.blockers button { padding: .3rem .6rem; border-inline-start: 3px solid var(--standing); border-radius: 0; text-align: start; overflow-wrap: anywhere }
.blockers button:hover { background: var(--muted) }
