.lane { display: grid; grid-column: 1 / -1; grid-template-columns: subgrid; align-items: center; margin: 0 }
.label { display: flex; align-items: center; gap: 0.5rem; min-width: 0 }

.bar { display: flex; height: 1.6rem; overflow: hidden; border-radius: 3px }

/* A band is a container, so that its range can be hidden when it wouldn't fit. */
.band {
  display: grid;
  flex-basis: 0;
  place-items: center;
  min-width: 3px;
  container-type: inline-size;
  font-size: 0.75rem;
  font-weight: 600;
  white-space: nowrap;
}

@container (max-width: 3rem) { .long { display: none } }
@container (max-width: 1.4rem) { bdi { display: none } }

.standing-several { background: var(--ink); color: var(--background) }
.standing-only { background: light-dark(#e6bd62, #d9ae5b); color: #33240a }
.standing-absent { background: color-mix(in srgb, var(--foreground) 8%, transparent); color: var(--muted-foreground) }

.standing-damaged {
  --stripe: color-mix(in srgb, var(--loss) 28%, var(--card));
  background: repeating-linear-gradient(135deg, var(--stripe) 0 3px, var(--card) 3px 6px);
  box-shadow: inset 0 0 0 1px var(--loss);
  color: var(--loss);
}

.standing-damaged bdi { padding-inline: 0.15rem; border-radius: 2px; background: var(--card); line-height: 1.2 }
.band, .swatch { print-color-adjust: exact }

.legend {
  display: flex;
  flex-wrap: wrap;
  gap: 0.3rem 1.2rem;
  margin: 0;
  padding: 0;
  color: var(--muted-foreground);
  font-size: 0.8rem;
  list-style: none;
}

.legend li { display: flex; align-items: center; gap: 0.4rem; margin: 0 }
.swatch { width: 1.1rem; height: 0.75rem; border-radius: 2px }
