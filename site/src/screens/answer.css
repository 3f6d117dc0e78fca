.answer { margin-top: 2rem }
header { display: flex; flex-wrap: wrap; align-items: baseline; justify-content: space-between; gap: 0 2rem }
.verdict { font-size: 1.05rem }

.legs { display: grid; gap: 0.6rem; margin: 0; padding: 0; list-style: none }

.leg {
  display: grid;
  grid-template-columns: 7rem 1fr auto;
  align-items: center;
  gap: 1rem;
  margin: 0;
  padding: 0.9rem 1.1rem;
  border: 1px solid var(--border);
  border-radius: var(--radius);
  background: var(--card);
}

.leg.gap { border: 1px dashed var(--loss); background: none }
.gap h2, .gap .range { color: var(--loss) }

.range { font: 600 1.45rem var(--font-heading); text-align: center }
.where h2 { display: flex; flex-wrap: wrap; align-items: center; gap: 0.3rem 0.6rem; font-size: 1.15rem }
.where p { color: var(--muted-foreground) }
.badge { font-family: var(--font-sans) }

.columns { --column-width: 22rem; --gap: 2.5rem; margin-top: 2rem }
a[aria-current] { color: var(--foreground); font-weight: 600; text-decoration: none }

.page-picture { width: 2.9rem }
.paper { fill: var(--background); stroke: var(--input) }
.body { stroke: var(--border); stroke-width: 3 }
.margins { stroke: var(--border); stroke-width: 2 }
.lit { stroke: var(--primary-text) }

@media (max-width: 40rem) {
  .leg { grid-template-columns: 1fr auto; gap: 0.3rem 0.8rem }
  .where h2 { display: block; line-height: 1.6 }
  .where h2 > :global(*) { margin-inline-end: 0.4rem; vertical-align: middle }
  .range { grid-column: 1 / -1; text-align: start }
}
