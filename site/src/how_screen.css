.example {
  display: grid;
  grid-template-columns: repeat(auto-fit, minmax(14rem, 1fr));
  gap: 1.25rem 3rem;
}

.example hgroup { grid-column: 1 / -1 }
.example h2 { font: 700 1.6rem/1.25 var(--font-heading) }
.example label, .slider { display: grid; gap: .5rem; font-weight: 500 }
section { border: 0 }
