form { max-width: none }
.paste { display: grid; grid-template-columns: minmax(0, 1fr); gap: 1rem }
.paste textarea { field-sizing: fixed; height: 22rem; max-height: none }
.preview { display: flex; flex-direction: column; gap: .55rem }
.preview > p { margin: 0 }
.preview ol { flex: 1 1 8rem; min-height: 0; margin: 0; padding: .25rem .75rem; overflow-y: auto; list-style: none; border-radius: var(--radius); background: var(--muted); contain: size }
.preview li { padding-block: .4rem; overflow: hidden; text-overflow: ellipsis; white-space: nowrap }
.preview li + li { margin: 0; border-top: 1px solid var(--border) }

@media (width >= 48rem) {
  .paste { grid-template-columns: minmax(0, 1fr) 20rem }
}
