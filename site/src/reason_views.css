.conclusion { font-size: 1.1rem }
dl { display: block; margin: 0 }
dt { color: inherit; font-size: inherit; font-weight: 600 }
dd { margin: .1rem 0 0 }
dl > :global(dt:not(:first-child)) { margin-top: .9rem }
.chances { padding: .6rem .8rem; border-radius: var(--radius); background: var(--band) }
li { flex-wrap: nowrap; align-items: flex-start }
.reviewer { font-weight: 500 }
.score { min-width: 2rem; font: 700 1.5rem/1.2 var(--font-heading); text-align: end }
