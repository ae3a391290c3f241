input[type=search] { flex: 0 1 16rem }

.entry { display: grid; grid-template-columns: 16rem minmax(0, 46rem); gap: 1rem 2.5rem; padding-block: 1.5rem; border-top: 1px solid var(--border) }
.entry > .stack { align-content: start; margin: 0 }
.about { --gap: .5rem; justify-items: start; align-items: start; overflow-wrap: anywhere }
.headings { display: flex; flex-wrap: wrap; gap: .35rem; margin: .25rem 0 0; padding: 0; list-style: none }
.headings > li { margin: 0; padding: .1rem .6rem; border: 1px solid var(--border); border-radius: var(--radius); font-family: var(--font-serif); overflow-wrap: anywhere }
.guidance { padding: .6rem .8rem; border-radius: var(--radius); background: var(--muted); color: var(--muted-foreground) }

@media (width < 48rem) {
  input[type=search] { flex-grow: 1 }
  .entry { grid-template-columns: minmax(0, 1fr) }
}
