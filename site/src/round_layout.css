.round-links {
  display: flex;
  gap: 1.5rem;
  margin-block: 0 1.75rem;
  overflow-x: auto;
  overflow-y: hidden;
  border-bottom: 1px solid var(--border);
}

.round-links a {
  padding: .5rem 0;
  border-bottom: 2px solid transparent;
  color: var(--muted-foreground);
  font-weight: 500;
  text-decoration: none;
}

.round-links a:hover { color: var(--foreground) }
.round-links a[aria-current] { border-color: var(--primary); color: var(--foreground) }

h1 { overflow-wrap: anywhere }
header { column-gap: 1.5rem }
