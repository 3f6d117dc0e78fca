.damage { margin: 0 }
.list:empty { display: none }
.list li { align-items: start }
.list .row { --gap: 0; flex: none }
.stack { --gap: 0.6rem }
.preview { padding: 0.75rem 0.9rem; border-radius: var(--radius); background: var(--muted) }
.preview .danger { margin-top: 0.5rem }
