@import "stet/look";

@palette { color: #7b2d36; gray: warm }

:root {
  --font-heading: "Iowan Old Style", "Palatino Linotype", Palatino, Georgia, "Frank Ruehl CLM",
    "Times New Roman", serif;
  --radius: 6px;
  --background: light-dark(#faf6ed, #191512);
  --card: light-dark(#fffdf8, #231e1a);
  --gold: light-dark(#b9862b, #d9ae5b);
  --ink: light-dark(#2f5266, #8dbad3);
  --loss: light-dark(#b3261e, #f2938c);
}

h1, h2, h3 { font-family: var(--font-heading); letter-spacing: 0 }
h1 { font-size: 1.9rem }
h2 { font-size: 1.2rem }

main.flow { max-width: 68rem }

.brand { font: 600 1.25rem var(--font-heading) }

.brand .mark {
  padding: 0.1rem 0.45rem;
  border-radius: 3px;
  background: #7b2d36;
  color: #f3dca6;
  font-size: 1rem;
}

/* The same title in the other language. */
.twin { color: var(--muted-foreground); font: 1.35rem var(--font-heading) }

/* A shelf mark looks like the label on a spine. */
.shelf-mark {
  display: inline-block;
  padding: 0.05rem 0.45rem;
  border: 1px solid var(--gold);
  border-radius: 3px;
  background: var(--card);
  color: var(--foreground);
  font: 600 0.85rem/1.5 var(--font-sans);
  text-decoration: none;
  white-space: nowrap;
}

h3 > .shelf-mark, .carriers .shelf-mark { margin-inline-end: 0.3rem }
a.shelf-mark:hover { background: color-mix(in srgb, var(--gold) 20%, var(--card)) }

/* A list of the lanes in views/lanes.stet, whose labels share a column. */
.lanes {
  display: grid;
  grid-template-columns: fit-content(40%) 1fr;
  gap: 0.45rem 1rem;
  margin: 0;
  padding: 0;
  list-style: none;
}

/* A stack or a grid does its own spacing. */
.stack > *, .tight > * { margin-block: 0 }
.tight { display: grid; gap: 0.25rem }

.passages { display: grid; gap: 0.3rem; margin: 0; padding-inline-start: 1.1rem }
.passages li { margin: 0 }
.passages a:not([href]) { color: inherit; text-decoration: none }
.broken-parts { display: block; color: var(--muted-foreground) }
.damaged { display: grid; gap: 0.6rem }
.damaged > p { margin: 0 }
.part-names { color: var(--muted-foreground); font-weight: 400 }
.unbroken { white-space: nowrap }
dialog form > :is(p, h2) { margin-block: 0 }

/* A record's page, with its notes beside it. */
.with-side { display: grid; gap: 2rem 2.5rem; align-items: start; margin-top: 2rem }
.with-side > aside { display: grid; gap: 2rem }
.with-side section { --gap: 0.8rem; padding-top: 0.9rem; border-top: 2px solid var(--foreground) }

@media (min-width: 56rem) {
  .with-side { grid-template-columns: minmax(0, 1fr) 21rem }
}

/* The form for a work, an edition or a volume. */
form.record { display: grid; gap: 1.25rem; width: 100%; max-width: 54rem; margin-inline: auto }
form.record > * { max-width: none; margin-block: 0 }
.fields { display: grid; grid-template-columns: repeat(auto-fit, minmax(11rem, 1fr)); gap: 1rem; align-items: start }
.fields > * { min-width: 0; margin: 0 }
.field { display: grid; gap: 0.375rem }
.form-row { position: relative; display: grid; gap: 0.9rem; min-width: 0 }
.form-row > legend { float: left; margin: 0; font: 600 1.05rem var(--font-heading) }
.form-row > .remove { position: absolute; inset: 0.6rem 0.6rem auto auto }
footer .delete { margin-inline-end: auto; color: var(--loss) }
:is(.loss, .mended, .namesakes) { padding: 1rem; border: 1px solid var(--loss); border-radius: var(--radius) }
.status { white-space: normal }
