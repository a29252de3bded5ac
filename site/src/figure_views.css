.figures { display: flex; flex: 0 0 15rem; justify-content: space-between; gap: 1rem; margin: 0 }
.figures dt { color: var(--muted-foreground); font-size: .85rem; white-space: nowrap }
.figures dd { margin: 0; font-weight: 600; font-variant-numeric: tabular-nums }

/* On a phone, they get a line of their own. */
@media (width < 40rem) {
  .figures { flex-basis: 100% }
}
