h2 { outline: none }
h3 { margin-block: 0; font-size: 1.05rem }
ul { display: grid; gap: 0.5rem; margin: 0; padding: 0; list-style: none }
li { margin: 0 }
li > small { display: block; color: var(--muted-foreground) }
