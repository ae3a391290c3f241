.opinion { padding: .6rem .8rem; border-radius: var(--radius); background: color-mix(in oklab, var(--standing) 9%, transparent) }
.opinion > div { flex: 1 1 14rem; min-width: 0 }
.opinion p + p { margin-top: .2rem }
form { gap: .6rem; padding-top: .9rem; border-top: 1px solid var(--border) }
textarea { width: 100%; min-height: 0 }
.accept:first-child { border-color: var(--success); background: var(--success-soft); color: var(--success) }
.refuse { color: var(--destructive) }

@media print {
  form, button { display: none }
}
