fieldset { position: relative; display: grid; gap: 0.9rem; min-width: 0 }
legend { float: left; margin: 0; font: 600 1.05rem var(--font-heading) }
.remove { position: absolute; inset: 0.6rem 0.6rem auto auto }
@media (min-width: 40rem) { .printed { grid-template-columns: calc((100% - 2rem) / 3) 1fr } }
