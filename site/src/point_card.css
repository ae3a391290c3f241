.point { display: grid; grid-template-columns: minmax(0, 1fr); gap: .75rem; padding: 1rem 1.25rem; border: 1px solid var(--border); border-inline-start: 4px solid var(--standing); border-radius: var(--radius); background: var(--card); scroll-margin-top: 5rem }
.point > :global(*) { max-width: none; margin-block: 0 }
.point.is-standard { gap: .35rem; background: none }
h3 { overflow-wrap: anywhere }
h3 > span { margin-inline-end: .25rem; font-weight: 400 }
.absent { padding: .75rem 1rem; border: 1px dashed var(--input); border-radius: var(--radius) }
