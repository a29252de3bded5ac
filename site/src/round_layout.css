.round-links {
  display: flex;
  gap: 1.5rem;
  margin-block: 0 1.75rem;
  overflow-x: auto;
  overflow-y: hidden;
  border-bottom: 1px solid var(--border);
}

.round-links a {
  padding: .5rem 0;
  border-bottom: 2px solid transparent;
  color: var(--muted-foreground);
  font-weight: 500;
  text-decoration: none;
}

.round-links a:hover { color: var(--foreground) }
.round-links a[aria-current] { border-color: var(--primary); color: var(--foreground) }

/* In a high-contrast theme, the look fills the current link, and a transparent border is drawn. */
@media (forced-colors: active) {
  .round-links { gap: .25rem }
  .round-links a { padding-inline: .6rem; border-bottom: 0 }
  .round-links a[aria-current] { outline-color: CanvasText; color: HighlightText }
}

h1 { overflow-wrap: anywhere }
header { column-gap: 1.5rem }
