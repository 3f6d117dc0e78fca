@media (min-width: 40rem) { .printed { grid-template-columns: calc((100% - 2rem) / 3) 1fr } }
