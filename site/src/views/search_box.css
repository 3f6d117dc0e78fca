.search { width: 100%; max-width: 44rem; margin-inline: auto }
.input { min-height: 3.25rem; padding-inline: 0.9rem 0.4rem; background: var(--card) }
.input :global(input) { font-size: 1.1rem }
.suggestion { display: flex; flex: 1; flex-wrap: wrap; justify-content: space-between; gap: 0 2rem }
