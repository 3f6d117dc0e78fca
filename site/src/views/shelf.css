/* The board is a repeating background, so that each row of a long set has one to stand on. */
.set {
  --wood: light-dark(#a9814f, #5c4429);
  display: flex;
  flex-wrap: wrap;
  gap: 0 2px;
  padding-inline: 0.5rem;
  background: linear-gradient(transparent 11.5rem, var(--wood) 0) 0 0 / 100% 12rem;
  print-color-adjust: exact;
}

.binding-0 { --leather: #6f2530 }
.binding-1 { --leather: #2b2a33 }
.binding-2 { --leather: #24493c }
.binding-3 { --leather: #63401f }
.binding-4 { --leather: #4b2c4f }
.binding-5 { --leather: #253d5e }

.spine {
  --gilt: #e9cd8a;
  position: relative;
  display: flex;
  flex-direction: column;
  align-items: center;
  gap: 0.2rem;
  width: var(--spine-width, 2.5rem);
  height: 10.75rem;
  margin-block: 0.75rem 0.5rem;
  padding-block: 0.85rem 0.45rem;
  border-radius: 3px 3px 1px 1px;
  background:
    linear-gradient(90deg, #0005, #fff2 25%, #0000 60%, #0005),
    linear-gradient(#0000 0.4rem, var(--gilt) 0 0.47rem, #0000 0 0.57rem, var(--gilt) 0 0.62rem, #0000 0),
    var(--leather);
  color: var(--gilt);
  font-family: var(--font-heading);
  text-decoration: none;
  transition: translate 0.15s;
}

.spine:not(.space):is(:hover, :focus-visible) { translate: 0 -0.4rem }
.thick { width: calc(var(--spine-width, 2.5rem) * 1.5) }
.worn { background-color: color-mix(in srgb, var(--leather) 72%, #cdb892) }

/* A red slip of paper marks a volume that has pages missing. */
.torn::before {
  content: "";
  position: absolute;
  inset: -0.6rem 0.5rem auto auto;
  width: 0.5rem;
  height: 0.6rem;
  background: var(--loss);
}

.title {
  flex: 1;
  min-height: 0;
  overflow: hidden;
  font-size: 0.74rem;
  text-align: center;
  text-overflow: ellipsis;
  white-space: nowrap;
  writing-mode: vertical-rl;
}

.numeral { font-size: 0.95rem; font-weight: 700; white-space: nowrap }

.label {
  max-width: calc(100% - 0.4rem);
  padding-inline: 0.2rem;
  overflow: hidden;
  background: #f6efdd;
  color: #2a2118;
  font: 600 0.65rem/1.5 var(--font-sans);
  text-overflow: ellipsis;
  white-space: nowrap;
}

.space { justify-content: center; border: 1px dashed var(--loss); background: none; color: var(--loss) }
.space:hover { background: color-mix(in srgb, var(--loss) 10%, transparent) }
