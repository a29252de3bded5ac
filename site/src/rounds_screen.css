.round-cards {
  display: grid;
  grid-template-columns: repeat(auto-fill, minmax(min(20rem, 100%), 1fr));
  gap: 1rem;
  padding: 0;
  list-style: none;
}

.card {
  position: relative;
  display: grid;
  grid-template-rows: 1fr auto;
  gap: 0;
  margin: 0;
  padding: 0;
  overflow: hidden;
}

.card:hover, .card:focus-within { border-color: var(--primary) }

.card .sky {
  display: grid;
  align-content: end;
  gap: .25rem;
  min-height: 8rem;
  padding: 1.25rem;
  border-radius: 0;
}

.card .row { min-height: 3.5rem; padding: .5rem 1.25rem }
.card .with-notice { padding-block: 1rem 1.25rem }
.card h2 { font: 700 1.3rem/1.25 var(--font-heading); overflow-wrap: anywhere }
.card a { color: inherit; text-decoration: none }
.card a::after { content: ""; position: absolute; inset: 0 }
