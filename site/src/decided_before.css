.decided-before, ul { display: grid; gap: .5rem }
h4, ul, li, p { max-width: none; margin: 0 }
h4 { font-family: var(--font-sans) }
ul { padding: 0; list-style: none }
li { padding-inline-start: .75rem; border-inline-start: 3px solid var(--standing); overflow-wrap: anywhere }
.badge { margin-inline-start: .5rem }
