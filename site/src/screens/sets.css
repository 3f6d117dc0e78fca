.sets { display: grid; grid-template-columns: repeat(auto-fill, minmax(min(20rem, 100%), 1fr)); gap: 1.25rem }
.card { position: relative; --gap: 0.7rem; align-content: start; margin: 0 }
.status { font-weight: 600 }
.passages:empty { display: none }
small { color: var(--muted-foreground) }
.long { grid-column: 1 / -1 }
.edit { position: absolute; inset: 0.9rem 0.8rem auto auto }
h2 { padding-inline-end: 2rem }
