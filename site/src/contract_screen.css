hgroup { overflow-wrap: anywhere }
.review { display: grid; grid-template-columns: minmax(0, 1fr); gap: 1.5rem 2rem; align-items: start }
.cover-note { max-width: none; padding: .75rem 1rem; border-radius: var(--radius); background: var(--muted) }

@media screen and (width >= 60rem) {
  .review { grid-template-columns: minmax(0, 1fr) 20rem }
  .summary { order: 1; position: sticky; top: 4.5rem; max-height: calc(100dvh - 5.5rem); overflow-y: auto }
}
