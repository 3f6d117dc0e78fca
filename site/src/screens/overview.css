.examples { display: flex; flex-wrap: wrap; justify-content: center; gap: 0.5rem; max-width: none }
.examples a { border-radius: 2rem; font-weight: 400 }

.shelves { --spine-width: 2.3rem; display: flex; margin-top: 2rem; overflow-x: auto }
.shelves > :global(*) { flex: 1 0 auto; flex-wrap: nowrap; justify-content: center; padding-inline: 0.15rem }

.cards { display: grid; grid-template-columns: repeat(auto-fit, minmax(min(20rem, 100%), 1fr)); gap: 1rem }
.card { --gap: 0.7rem; align-content: start; margin: 0 }
h3 { font-size: 1.1rem }
.first-steps { max-width: 44rem; margin: 2rem auto 0 }
.sample { max-width: none; margin-top: 0.75rem; text-align: center }
