.summary {
  display: flex;
  flex-wrap: wrap;
  align-items: center;
  justify-content: space-between;
  gap: 1.5rem;
}

.summary { margin-bottom: 2rem }
.summary h2 { font: 700 1.6rem/1.25 var(--font-heading) }

.summary button {
  min-height: 3rem;
  padding-inline: 1.5rem;
  background: var(--chance);
  color: #11131c;
  font-size: 1.05rem;
  font-weight: 600;
}

.signatures { display: flex; flex-wrap: wrap; gap: .15rem 1.5rem; font-size: .9em }
