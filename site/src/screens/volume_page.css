.columns { --gap: 2.5rem; align-items: start }
.columns > * > :global(*) { --gap: 0.75rem }
.side { gap: 2rem }
.wide { gap: 0.9rem }
h3 { font-size: 1.1rem }
