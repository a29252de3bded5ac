.conclusion { font-size: 1.1rem }
dl { display: block; margin: 0 }
dt { color: inherit; font-size: inherit; font-weight: 600 }
dd { margin: .1rem 0 0 }
dl > :global(dt:not(:first-child)) { margin-top: .9rem }
.chances { padding: .6rem .8rem; border-radius: var(--radius); background: var(--band) }
.reviewer { font-weight: 500 }
.replaced { color: var(--muted-foreground); font: 1rem var(--font-sans) }
.score { white-space: nowrap }

@media (forced-colors: active) {
  .chances { border: 1px solid }
}
